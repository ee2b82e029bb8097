supply pressure=2.6
pipe service from=supply length=18 bore=12 material=lead bends=3 new_bore=25 cost=2000
pipe cold-riser from=service length=5 bore=10 material=rusty bends=3 new_bore=20 cost=550
heater from=service
pipe hot-riser from=heater length=4 bore=11 material=rusty bends=3 new_bore=20 cost=800
shower cold=cold-riser hot=hot-riser height=5 flow=9 new_valve=9 cost=420
fixture toilet cold=cold-riser height=4 flow=14 busy=10
fixture dishwasher hot=hot-riser height=0.8 flow=6 busy=10
