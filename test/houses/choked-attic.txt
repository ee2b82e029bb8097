supply pressure=2
pipe main from=supply length=40 bore=11 material=steel bends=4 new_bore=2 cost=900
pipe heater-feed from=main length=2 bore=9 material=rusty new_bore=17 cost=600
heater from=heater-feed
pipe hot from=heater length=8 bore=14 material=lead bends=4
shower cold=main hot=hot height=8 flow=28
fixture tub hot=hot height=4.4 flow=23 busy=11
fixture sink hot=hot height=4 flow=20 busy=7
fixture washer hot=hot height=-1 flow=8 busy=20
