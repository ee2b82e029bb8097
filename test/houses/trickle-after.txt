supply pressure=2.4
pipe main from=supply length=11.8 bore=13.9 material=rusty bends=4
heater from=main temperature=50
pipe hot from=heater length=7.7 bore=10.7 material=rusty bends=1 new_bore=20 cost=420
pipe cold from=main length=1.1 bore=8.3 material=copper bends=2
pipe spur from=main length=4.5 bore=11.4 material=plastic bends=9
shower cold=cold hot=hot height=7.1 flow=8 temperature=41
fixture dishwasher hot=hot height=0.3 flow=8.9 busy=10
fixture sink cold=main hot=hot height=0.4 flow=13.5
fixture hose cold=spur height=-0.1 flow=19.3
