supply pressure=1 temperature=20
pipe service from=supply length=9.9 bore=8 material=lead bends=6 new_bore=25 cost=280
pipe cold-riser from=service length=4.7 bore=21 material=lead bends=5
heater from=service temperature=62
pipe hot-riser from=heater length=6.1 bore=9 material=lead bends=2 new_bore=20 cost=930
pipe kitchen-hot from=heater length=3.7 bore=22 material=plastic bends=1
shower cold=cold-riser hot=hot-riser height=4 flow=8 valve=40 temperature=37
fixture washer cold=cold-riser height=0.4 flow=14 busy=10
fixture dishwasher hot=kitchen-hot height=0.7 flow=8 busy=15
fixture toilet cold=service height=5.3 flow=10 busy=2
