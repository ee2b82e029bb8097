supply pressure=3
pipe service from=supply length=14 bore=12 material=lead bends=3 new_bore=25 cost=1800
pipe cold-riser from=service length=8 bore=11 material=rusty bends=3 new_bore=20 cost=620
heater from=service
pipe hot-riser from=heater length=6 bore=12 material=rusty bends=3 new_bore=20 cost=610
shower cold=cold-riser hot=hot-riser height=5.4 flow=10 mixer=thermostatic
fixture toilet cold=cold-riser height=4 flow=12 busy=5
fixture washer cold=cold-riser height=-1 flow=14 busy=5
fixture dishwasher hot=hot-riser height=0.8 flow=6 busy=10
