supply pressure=4.5
pipe main from=supply length=16.1 bore=12.6 material=rusty bends=4 new_bore=25 cost=870
pipe cold from=main length=6.4 bore=8.3 material=steel bends=1 new_bore=20 cost=270
heater from=cold
pipe hot from=heater length=5.5 bore=20.1 material=rusty bends=4 new_bore=25 cost=495
pipe spur from=cold length=5.7 bore=10.4 material=rusty
shower cold=cold hot=hot height=7.4 flow=6 valve=35 temperature=40 scald=48
fixture basin cold=spur hot=hot height=1.2 flow=9.3 busy=15
