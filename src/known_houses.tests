// Houses that several modules' tests use.
import ./house { House, Pipe }
import ./house_file

const old_house_bytes: [u8] = embed "../examples/old-house.txt"
const two_baths_bytes: [u8] = embed "../examples/two-baths.txt"
const three_baths_bytes: [u8] = embed "../examples/three-baths.txt"
const twenty_fixtures_bytes: [u8] = embed "../examples/twenty-fixtures.txt"

pub fn old_house_text() -> Text { old_house_bytes.utf8_lossy() }

pub fn old_house_with(shower_settings: Str) -> Text {
  old_house_text().replace("temperature=38", "temperature=38 {shower_settings}")
}

pub fn old_house() -> House { house_file.parse(old_house_text()) }

pub fn two_baths_text() -> Text { two_baths_bytes.utf8_lossy() }

pub fn two_baths() -> House { house_file.parse(two_baths_text()) }

pub fn three_baths() -> House { house_file.parse(three_baths_bytes.utf8_lossy()) }

// The largest example, with only its first few fixtures.
pub fn large_house(fixture_count: Size) -> House {
  var home = house_file.parse(twenty_fixtures_bytes.utf8_lossy())
  home.fixtures.truncate(fixture_count)
  home
}

// The same, where one toilet causes nearly all of the scalds, and most sets add very slightly to
// them.
pub fn one_toilet_house(fixture_count: Size) -> House {
  var home = large_house(fixture_count)
  home.supply.pressure = 4.0
  home.fixtures[0].pipes = [home.shower.cold]
  (home.pipes[home.shower.cold].bore, home.pipes[home.shower.cold].quote) = (8.0, none)
  for edit pipe in home.pipes {
    if pipe.name is "service" | "cold-trunk" | "cold-riser" | "cold-bath1" | "hot-riser"
        | "hot-bath1" {
      pipe = Pipe { ..pipe.renewed(), quote: none }
    }
  }

  home
}

// The least that a house can have. It's six lines long, and each pipe is named for its use.
pub const bare_house_text = """
  supply pressure=3
  pipe main from=supply length=10 bore=12 material=steel
  pipe cold from=main length=5 bore=10 material=rusty
  heater from=main
  pipe hot from=heater length=5 bore=10 material=rusty
  shower cold=cold hot=hot height=4 flow=9
  """

pub fn bare_house_with(lines: Str) -> House { house_file.parse("{bare_house_text}\n{lines}") }

// Its shower never runs dry. With a wider heater feed it would be steadier on average, but the hot
// taps downstairs would take all of the water for 4% of the time.
pub const attic_shower_text = """
  supply pressure=2
  pipe main from=supply length=12 bore=9 material=steel bends=4
  pipe heater-feed from=main length=2 bore=9 material=rusty new_bore=17 cost=600
  heater from=heater-feed
  pipe hot from=heater length=8 bore=14 material=lead bends=4
  shower cold=main hot=hot height=8 flow=28
  fixture tub hot=hot height=4.4 flow=23 busy=11
  fixture sink hot=hot height=4 flow=20 busy=7
  fixture washer hot=hot height=-1 flow=8 busy=20
  """
