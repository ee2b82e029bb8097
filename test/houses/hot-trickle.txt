supply pressure=3 temperature=20
pipe service from=supply length=9 bore=8 material=copper bends=4
pipe riser from=service length=9.8 bore=7 material=plastic bends=2
pipe bath-cold from=riser length=8 bore=14 material=lead bends=1
pipe heater-feed from=riser length=9 bore=11 material=lead bends=4
heater from=heater-feed temperature=54
pipe bath-hot from=heater length=6 bore=19 material=plastic bends=2
shower cold=bath-cold hot=bath-hot height=5.1 flow=17 valve=12 temperature=40
fixture washer cold=bath-cold height=1.8 flow=22 busy=10
fixture basin hot=bath-hot height=5.8 flow=8 busy=15
