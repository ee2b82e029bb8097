supply pressure=3.3
pipe service from=supply length=14 bore=18 material=lead bends=3 new_bore=25 cost=1500
pipe cold-riser from=service length=7 bore=9 material=rusty bends=3 new_bore=20 cost=590
heater from=service
pipe hot-riser from=heater length=9 bore=9 material=rusty bends=3 new_bore=20 cost=610
shower cold=cold-riser hot=hot-riser height=5 flow=12 new_valve=25 cost=480
fixture toilet cold=cold-riser height=4 flow=11 busy=8
fixture washer cold=cold-riser height=-1 flow=18 busy=10
fixture dishwasher hot=hot-riser height=0.8 flow=6 busy=10
