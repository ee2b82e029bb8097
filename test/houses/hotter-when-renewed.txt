supply pressure=1.5
pipe service from=supply length=15 bore=25 material=copper bends=3
pipe cellar from=service length=4 bore=25 material=copper bends=3
pipe heater-feed from=cellar length=2 bore=15 material=rusty bends=3 new_bore=20 cost=150
heater from=heater-feed
pipe cold-trunk from=cellar length=6 bore=20 material=copper bends=3
pipe cold-riser from=cold-trunk length=3 bore=20 material=copper bends=3
pipe cold-attic from=cold-riser length=3 bore=20 material=copper bends=3
pipe cold-bath1 from=cold-riser length=2 bore=20 material=copper bends=3
pipe cold-bath2 from=cold-riser length=3 bore=20 material=copper bends=3
pipe cold-bath3 from=cold-attic length=4 bore=12 material=rusty bends=3
pipe cold-kitchen from=cold-trunk length=5 bore=10 material=rusty bends=3
pipe cold-laundry from=cold-trunk length=2 bore=11 material=rusty bends=3
pipe cold-cloak from=cold-trunk length=3 bore=12 material=rusty bends=3
pipe cold-shower from=cold-bath1 length=2 bore=13 material=copper bends=3
pipe hot-trunk from=heater length=6 bore=15 material=rusty bends=3 new_bore=20 cost=320
pipe hot-riser from=hot-trunk length=3 bore=13 material=rusty bends=3
pipe hot-attic from=hot-riser length=3 bore=11 material=rusty bends=3
pipe hot-bath1 from=hot-riser length=2 bore=11 material=rusty bends=3 new_bore=20 cost=275
pipe hot-bath2 from=hot-riser length=3 bore=12 material=rusty bends=3 new_bore=20 cost=320
pipe hot-bath3 from=hot-attic length=4 bore=10 material=rusty bends=3
pipe hot-kitchen from=hot-trunk length=5 bore=11 material=rusty bends=3 new_bore=13 cost=410
pipe hot-laundry from=hot-trunk length=2 bore=12 material=rusty bends=3
pipe hot-cloak from=hot-trunk length=3 bore=10 material=rusty bends=3
pipe hot-shower from=hot-bath1 length=2 bore=10 material=rusty bends=3
pipe garden from=service length=8 bore=13 material=rusty bends=3
shower cold=cold-shower hot=hot-shower height=5.5 flow=15 scald=41.7
fixture toilet1 cold=cold-bath1 height=4 flow=10 busy=4
fixture basin1 cold=cold-bath1 hot=hot-bath1 height=4.3 flow=7 busy=8
fixture toilet2 cold=cold-bath2 height=4 flow=10 busy=8
fixture basin2 cold=cold-bath2 hot=hot-bath2 height=4.3 flow=7 busy=8
fixture tub2 cold=cold-bath2 hot=hot-bath2 height=4 flow=20 busy=3
fixture sink cold=cold-kitchen hot=hot-kitchen height=1.5 flow=9 busy=15
fixture dishwasher hot=hot-kitchen height=0.8 flow=6 busy=5
fixture washer cold=cold-laundry hot=hot-laundry height=-1 flow=14 busy=8
fixture hose cold=garden height=0.5 flow=25 busy=3
fixture toilet3 cold=cold-bath3 height=7 flow=10 busy=4
fixture basin3 cold=cold-bath3 hot=hot-bath3 height=7.3 flow=7 busy=4
fixture shower3 cold=cold-bath3 hot=hot-bath3 height=8.5 flow=9 busy=10
fixture toilet4 cold=cold-cloak height=1 flow=10 busy=4
fixture basin4 cold=cold-cloak hot=hot-cloak height=1.3 flow=6 busy=4
