import ./helpers { network_of }
import ./known_houses { bare_house_with }

test "pipes in a row merge, and a dead end isn't a branch" {
  home = bare_house_with("""
    pipe capped from=hot length=1 bore=10 material=lead
    pipe first from=cold length=2 bore=10 material=lead
    pipe second from=first length=3 bore=8 material=steel
    fixture toilet cold=second height=0 flow=10
    """)
  merged = network_of(home)
  expect merged.junctions.map(junction => junction.upstream) == [0, 0, 1]
  expect merged.taps.map(tap => tap.junction) == [2, 1, 2]

  to_toilet = home.pipes[4].loss().plus(home.pipes[5].loss()).plus(friction.opening(10.0))
  expect merged.taps[2].drag == drag_of(to_toilet)
}

test "a fixture on two pipes has two taps that open together" {
  merged = network_of(bare_house_with("""
    fixture toilet cold=cold height=0 flow=10
    fixture basin cold=cold hot=hot height=0 flow=10
    """))
  expect merged.taps.map(tap => tap.bit) == [shower_bit, shower_bit, 1, 2, 2]
  expect merged.taps.map(tap => tap.pipe) == [1, 2, 1, 1, 2]
}
