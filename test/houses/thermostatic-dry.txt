supply pressure=1.6
pipe service from=supply length=18 bore=17 material=lead bends=3 new_bore=25 cost=1800
pipe cold-riser from=service length=9 bore=11 material=rusty bends=3 new_bore=20 cost=780
heater from=service
pipe hot-riser from=heater length=4 bore=14 material=rusty bends=3 new_bore=20 cost=540
shower cold=cold-riser hot=hot-riser height=5.8 flow=12 mixer=thermostatic
fixture toilet cold=cold-riser height=4 flow=14 busy=10
fixture washer cold=cold-riser height=-1 flow=13 busy=10
fixture dishwasher hot=hot-riser height=0.8 flow=9 busy=8
