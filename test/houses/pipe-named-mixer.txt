supply pressure=3
pipe service from=supply length=11 bore=16 material=lead bends=3 new_bore=25 cost=2200
pipe mixer from=service length=6 bore=10 material=rusty bends=3 new_bore=20 cost=630
heater from=service
pipe hot-riser from=heater length=6 bore=10 material=rusty bends=3 new_bore=20 cost=610
shower cold=mixer hot=hot-riser height=5.7 flow=12 new_valve=20 cost=590
fixture dishwasher hot=hot-riser height=0.8 flow=8 busy=5
fixture bath hot=hot-riser height=3.5 flow=16 busy=4
fixture hose cold=service height=0.5 flow=25 busy=3
