supply pressure=3 temperature=19
pipe service from=supply length=5 bore=13 material=lead bends=6
pipe cellar from=service length=6.9 bore=9 material=plastic bends=2 new_bore=25 cost=340
pipe heater-feed from=cellar length=11 bore=17 material=plastic bends=2
heater from=heater-feed temperature=70
pipe hot-trunk from=heater length=1.3 bore=7 material=lead bends=3 new_bore=20 cost=330
pipe hot-riser from=hot-trunk length=5 bore=9 material=copper bends=4
shower cold=service hot=hot-riser height=7 flow=14 valve=29 temperature=37
fixture washer cold=cellar hot=hot-riser height=-1.4 flow=21 busy=15
fixture hose cold=cellar height=3.3 flow=23 busy=8
fixture basin hot=hot-trunk height=6.4 flow=14 busy=8
fixture tub cold=heater-feed hot=hot-riser height=0.4 flow=23 busy=8
