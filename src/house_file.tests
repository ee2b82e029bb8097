import ./known_houses { bare_house_text, bare_house_with, old_house }

test "reads the example" {
  example = old_house()
  expect example.supply == Supply { pressure: 3.2, temperature: 10.0 }
  expect example.pipes[3] == Pipe {
    name: "cold-riser",
    feed: 2,
    is_hot: false,
    length: 4.0,
    bore: 9.0,
    material: :rusty,
    bends: 3,
    quote: Quote { bore: 20.0, cost: 780 },
  }

  expect example.pipes[10].feed == 9 and example.pipes[10].is_hot and example.pipes[11].is_hot
  expect example.fixtures[1]
    == Fixture { name: "basin", pipes: [3, 11], height: 4.3, flow: 8.0, busy: 0.1 }
}

test "skips comments, blank lines, carriage returns and a byte-order mark" {
  text = "\u{feff}# A house\r\n\r\n{bare_house_text.replace("\n", " # note\r\n")}"
  expect parse(text) == parse(bare_house_text)
}

fn complaint(text: Str) -> Text {
  _ = parse(text) catch mistake { return "{mistake.line_number else 0}: {mistake.message}" }
  "none"
}

fn complaint_about_line(line: Str) -> Text { complaint("{bare_house_text}\n{line}") }

const stub = "pipe p from=main length=1 bore=9 material=lead"

test complaint_about_line {
  stub                                 => "none"
  "tub"                                => "7: a line starts with supply, pipe, heater, shower or fixture"
  "supply pressure=2"                  => "7: there's already a supply"
  "heater from=main"                   => "7: there's already a heater"
  "shower"                             => "7: there's already a shower, so make this a fixture"
  "pipe from=main"                     => "7: this pipe needs a name"
  "pipe cold from=hot"                 => "7: the name \"cold\" is taken"
  "pipe heater from=hot"               => "7: the name \"heater\" is taken"
  "pipe a\u{1b}b"                      => "7: a name can't have a control character in it"
  "pipe p from=p"                      => "7: there's no pipe \"p\" above this line"
  "pipe p from=main"                   => "7: this pipe needs length="
  "pipe p from=main length=nan"        => "7: length= has to be a number from 0.01 to 1000"
  "pipe p from=main length=1 bore=0.5" => "7: bore= has to be a number from 2 to 200"
  "{stub}x"                            => "7: material= has to be copper, plastic, lead, steel or rusty"
  "{stub} bore=9"                      => "7: bore= is given twice"
  "{stub} old"                         => "7: expected a setting such as length=3, but found \"old\""
  "{stub} color=red"                   => "7: a pipe has no color="
  "{stub} bends=1.5"                   => "7: bends= has to be a whole number from 0 to 1000"
  "{stub} cost=5"                      => "7: this pipe needs new_bore="
  "{stub} new_bore=20"                 => "7: this pipe needs cost="
  "{stub} new_bore=20 cost=0"          => "7: cost= has to be an amount from 0.01 to 1000000000"
  "fixture f height=0 flow=5"          => "7: this fixture needs cold=, hot= or both"
  "fixture shower"                     => "7: the name \"shower\" is taken"
  "fixture f cold=hot"                 => "7: cold= needs a cold pipe, unlike \"hot\""
  "fixture f hot=main"                 => "7: hot= needs a hot pipe, unlike \"main\""
}

test complaint {
  ""                           => "0: the house needs a supply"
  "supply pressure=3"          => "0: the house needs a heater"
  "supply street pressure=3"   => "1: a supply has no name, but found \"street\""
  "pipe p from=heater"         => "1: there's no heater above this line"
  "{bare_house_text} scald=38" => "0: the shower's scald= has to be 1 °C or more above its temperature="
  "{bare_house_text} temperature=60 scald=70" => "0: the shower has to be 1 °C or more above the supply, and below the heater"
}

test "takes 30 fixtures with different names, and no more" {
  lines = List.filled_by(31, i => "fixture f{i} cold=cold height=0 flow=5")
  expect bare_house_with(lines[..30].join("\n")).fixtures.size == 30
  expect complaint_about_line(lines.join("\n"))
    == "37: a house can have at most 30 fixtures besides the shower"
  expect complaint_about_line("{lines[0]}\n{lines[0]}") == "8: the name \"f0\" is taken"
}

test "takes a shower that's just 1 °C below the heater" {
  text = bare_house_text.replace("heater from=main", "heater from=main temperature=32.3")
  expect complaint("{text} temperature=31.3") == "none"
}

// The arguments are in hundredths of a degree.
fn takes_temperatures(supply: Int, shower: Int, heater: Int, scald: Int) -> Bool {
  text = bare_house_text
    .replace("pressure=3", "pressure=3 temperature={supply}e-2")
    .replace("heater from=main", "heater from=main temperature={heater}e-2")
  complaint("{text} temperature={shower}e-2 scald={scald}e-2") == "none"
}

test "each gap between temperatures may be a degree exactly, and no less" {
  set_time_limit(120s)
  for set in 100..=9900 by 5 {
    expect takes_temperatures(set - 100, set, set + 100, set + 100)
    expect not takes_temperatures(set - 99, set, set + 100, set + 100)
    expect not takes_temperatures(set - 100, set, set + 99, set + 100)
    expect not takes_temperatures(set - 100, set, set + 100, set + 99)
  }
}

test "a mixer is ordinary unless it's said to be thermostatic" {
  expect parse("{bare_house_text} mixer=ordinary") == parse(bare_house_text)
  expect parse("{bare_house_text} mixer=thermostatic").shower.mixer == :thermostatic
  expect complaint("{bare_house_text} mixer={each("", "Thermostatic", "balanced")}")
    == "6: mixer= has to be ordinary or thermostatic"
}

test "reads a quote for a mixer" {
  shower = parse("{bare_house_text} new_valve=16 cost=499.50").shower
  expect shower.quote == MixerQuote { valve_flow: 16.0, cost: 499.50 }
  expect shower.mixer == :ordinary and shower.valve_flow == 25.0
}

fn complaint_about_shower(settings: Str) -> Text { complaint("{bare_house_text} {settings}") }

test complaint_about_shower {
  "mixer=thermostatic cost=500" => "6: this shower needs new_valve="
  "new_valve=20"                => "6: this shower needs cost="
  "new_valve=0.4 cost=5"        => "6: new_valve= has to be a number from 0.5 to 200"
  "new_valve=201 cost=5"        => "6: new_valve= has to be a number from 0.5 to 200"
  "new_valve=20 cost=0"         => "6: cost= has to be an amount from 0.01 to 1000000000"
  "new_valve=20 cost=1.001"     => "6: cost= has to be an amount from 0.01 to 1000000000"
}
