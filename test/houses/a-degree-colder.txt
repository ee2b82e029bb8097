supply pressure=4
pipe service from=supply length=12 bore=20 material=lead bends=3 new_bore=25 cost=2400
pipe cold-riser from=service length=2.5 bore=20 material=steel bends=1 new_bore=25 cost=780
heater from=service
pipe hot-riser from=heater length=6 bore=19 material=steel bends=1 new_bore=25 cost=740
shower cold=cold-riser hot=hot-riser height=5 flow=9.5
fixture toilet cold=cold-riser height=4 flow=12 busy=10
fixture dishwasher hot=hot-riser height=0.8 flow=6 busy=10
fixture hose cold=service height=0.5 flow=20 busy=3
