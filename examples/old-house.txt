# A two-story house from the 1930s, with most of its galvanized pipe still in the walls.
# Lengths and heights are in meters, bores in mm, pressure in bar, and flows in L/min at 3 bar.
supply pressure=3.2 temperature=10

pipe service      from=supply     length=14 bore=16 material=lead   bends=4 new_bore=25 cost=2400
pipe cellar       from=service    length=4  bore=14 material=rusty  bends=2 new_bore=20 cost=260
pipe cold-trunk   from=cellar     length=5  bore=12 material=rusty  bends=2 new_bore=20 cost=320
pipe cold-riser   from=cold-trunk length=4  bore=9  material=rusty  bends=3 new_bore=20 cost=780
pipe shower-cold  from=cold-riser length=2  bore=10 material=rusty  bends=3 new_bore=13 cost=350
pipe toilet-cold  from=cold-riser length=2  bore=8  material=rusty  bends=2 new_bore=13 cost=180
pipe kitchen-cold from=cold-trunk length=5  bore=13 material=copper bends=4
pipe laundry-cold from=cold-trunk length=3  bore=13 material=copper bends=3
pipe garden       from=service    length=7  bore=13 material=copper bends=3

pipe heater-feed  from=cellar     length=2  bore=20 material=copper bends=4
heater from=heater-feed temperature=60
pipe hot-trunk    from=heater     length=5  bore=14 material=rusty  bends=3 new_bore=20 cost=300
pipe hot-riser    from=hot-trunk  length=4  bore=10 material=rusty  bends=3 new_bore=20 cost=740
pipe shower-hot   from=hot-riser  length=2  bore=10 material=rusty  bends=3 new_bore=13 cost=350
pipe kitchen-hot  from=hot-trunk  length=5  bore=13 material=copper bends=4

shower cold=shower-cold hot=shower-hot height=5.5 flow=9.5 temperature=38

fixture toilet       cold=toilet-cold                  height=4   flow=12 busy=10
fixture basin        cold=cold-riser   hot=hot-riser   height=4.3 flow=8  busy=10
fixture kitchen-sink cold=kitchen-cold hot=kitchen-hot height=1.5 flow=9  busy=15
fixture dishwasher                     hot=kitchen-hot height=0.8 flow=6
fixture washer       cold=laundry-cold                 height=-1  flow=14 busy=8
fixture guest-toilet cold=kitchen-cold                 height=1   flow=10
fixture hose         cold=garden                       height=0.5 flow=25 busy=3
