supply pressure=3
pipe main from=supply length=10 bore=12 material=steel new_bore=20 cost=900
pipe cold from=main length=5 bore=10 material=rusty
heater from=main
pipe hot from=heater length=5 bore=10 material=rusty
shower cold=cold hot=hot height=4 flow=9
