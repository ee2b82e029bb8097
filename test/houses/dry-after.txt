supply pressure=2 temperature=4
pipe service from=supply length=9 bore=10 material=rusty
pipe cellar from=service length=4.6 bore=8 material=rusty bends=6 new_bore=20 cost=790
pipe cold-riser from=service length=5.2 bore=19 material=steel bends=4
heater from=cellar temperature=61
pipe hot-riser from=heater length=7.1 bore=21 material=copper bends=5
shower cold=cold-riser hot=hot-riser height=6.8 flow=11 valve=31 temperature=36
fixture basin hot=hot-riser height=6.3 flow=7 busy=3
fixture washer cold=cellar height=-1.2 flow=9 busy=8
fixture sink cold=service hot=hot-riser height=2 flow=7 busy=10
