// Reads a house file, whose format is in README.md. Every number's range is checked here.
import ./entry { Entry, Mistake }
import ./friction { Material }
import ./house {
  Amount, Fixture, House, MixerKind, MixerQuote, Pipe, Price, Quote, Shower, Supply, max_fixtures,
}

data Heater { feed: Size, temperature: F64 }

// What the lines so far have described.
type Draft {
  supply: Supply? = none,
  heater: Heater? = none,
  shower: Shower? = none,
  pipes: List<Pipe> = [],
  pipe_positions: Map<Text, Size> = Map(),
  fixtures: List<Fixture> = [],
}

pub fn parse(text: Str) -> House {
  var draft = Draft {}
  for index, line in text.trim_prefix("\u{feff}").lines() {
    var entry = Entry.parse(line, index + 1) else continue
    match entry.kind {
      "supply" => draft.add_supply(edit entry)
      "pipe" => draft.add_pipe(edit entry)
      "heater" => draft.add_heater(edit entry)
      "shower" => draft.add_shower(edit entry)
      "fixture" => draft.add_fixture(edit entry)
      else => fail entry.mistake("a line starts with supply, pipe, heater, shower or fixture")
    }

    entry.reject_leftovers()
  }

  draft.finish()
}

fn Draft.add_supply(edit self, edit entry: Entry) {
  if @supply is not none { fail entry.mistake("there's already a supply") }
  @supply = Supply {
    pressure: entry.take_number("pressure", 0.0, 16.0),
    temperature: entry.take_number("temperature", 0.0, 100.0, default: 10.0),
  }
}

fn Draft.add_pipe(edit self, edit entry: Entry) {
  name = entry.take_name()
  if name == "supply" or name == "heater" or @pipe_positions.has(name) {
    fail entry.mistake("the name \"{name}\" is taken")
  }

  (feed, is_hot) = @take_feed(edit entry)
  pipe = Pipe {
    name,
    feed,
    is_hot,
    length: entry.take_number("length", 0.01, 1000.0),
    bore: take_bore(edit entry, "bore"),
    material: Material.from_name(entry.take_text("material"))
      else fail entry.mistake("material= has to be copper, plastic, lead, steel or rusty"),
    bends: take_bends(edit entry),
    quote: take_quote(edit entry),
  }

  @pipe_positions[name] = @pipes.size
  @pipes.push(pipe)
}

// Returns what feeds a pipe, and whether that makes it hot.
fn Draft.take_feed(self, edit entry: Entry) -> (Size?, Bool) {
  from = entry.take_text("from")
  if from == "supply" { return (none, false) }
  if from == "heater" {
    heater = @heater else fail entry.mistake("there's no heater above this line")
    return (heater.feed, true)
  }

  feed = @find_pipe(entry, from)
  (feed, @pipes[feed].is_hot)
}

fn take_bore(edit entry: Entry, key: Str) -> F64 { entry.take_number(key, 2.0, 200.0) }

fn take_bends(edit entry: Entry) -> Int {
  if not entry.has("bends") { return 0 }
  if entry.take_text("bends").to_int() is some(bends) and 0 <= bends <= 1000 { return bends }
  fail entry.mistake("bends= has to be a whole number from 0 to 1000")
}

fn take_quote(edit entry: Entry) -> Quote? {
  if not entry.has("new_bore") and not entry.has("cost") { return none }
  Quote { bore: take_bore(edit entry, "new_bore"), cost: take_cost(edit entry) }
}

fn take_cost(edit entry: Entry) -> Price {
  if Amount.read(entry.take_text("cost")) is some(amount) and Price.of(amount.money) is some(cost) {
    return cost
  }

  fail entry.mistake("cost= has to be an amount from 0.01 to 1000000000")
}

fn Draft.add_heater(edit self, edit entry: Entry) {
  if @heater is not none { fail entry.mistake("there's already a heater") }
  @heater = Heater {
    feed: @take_pipe(edit entry, "from", is_hot: false),
    temperature: entry.take_number("temperature", 0.0, 100.0, default: 60.0),
  }
}

fn Draft.add_shower(edit self, edit entry: Entry) {
  if @shower is not none {
    fail entry.mistake("there's already a shower, so make this a fixture")
  }

  @shower = Shower {
    cold: @take_pipe(edit entry, "cold", is_hot: false),
    hot: @take_pipe(edit entry, "hot", is_hot: true),
    height: take_height(edit entry),
    head_flow: take_flow(edit entry, "flow"),
    mixer: take_mixer_kind(edit entry),
    valve_flow: take_flow(edit entry, "valve", default: 25.0),
    temperature: entry.take_number("temperature", 0.0, 100.0, default: 38.0),
    scald_temperature: entry.take_number("scald", 0.0, 100.0, default: 44.0),
    quote: take_mixer_quote(edit entry),
  }
}

fn take_mixer_kind(edit entry: Entry) -> MixerKind {
  if not entry.has("mixer") { return :ordinary }
  MixerKind.from_name(entry.take_text("mixer"))
    else fail entry.mistake("mixer= has to be ordinary or thermostatic")
}

fn take_mixer_quote(edit entry: Entry) -> MixerQuote? {
  if not entry.has("new_valve") and not entry.has("cost") { return none }
  MixerQuote { valve_flow: take_flow(edit entry, "new_valve"), cost: take_cost(edit entry) }
}

fn Draft.add_fixture(edit self, edit entry: Entry) {
  name = entry.take_name()
  if name == "shower" or @fixtures.any(other => other.name == name) {
    fail entry.mistake("the name \"{name}\" is taken")
  }

  if @fixtures.size == max_fixtures {
    fail entry.mistake("a house can have at most {max_fixtures} fixtures besides the shower")
  }

  var pipes = List<Size>()
  if entry.has("cold") { pipes.push(@take_pipe(edit entry, "cold", is_hot: false)) }
  if entry.has("hot") { pipes.push(@take_pipe(edit entry, "hot", is_hot: true)) }
  if pipes.is_empty() { fail entry.mistake("this fixture needs cold=, hot= or both") }

  @fixtures.push(Fixture {
    name,
    pipes,
    height: take_height(edit entry),
    flow: take_flow(edit entry, "flow"),
    busy: entry.take_number("busy", 0.0, 100.0, default: 5.0) / 100.0,
  })
}

fn take_height(edit entry: Entry) -> F64 { entry.take_number("height", -100.0, 100.0) }

fn take_flow(edit entry: Entry, key: Str, default: F64? = none) -> F64 {
  entry.take_number(key, 0.5, 200.0, default)
}

fn Draft.take_pipe(self, edit entry: Entry, key: Str, is_hot: Bool) -> Size {
  name = entry.take_text(key)
  position = @find_pipe(entry, name)
  if @pipes[position].is_hot != is_hot {
    fail entry.mistake(
      "{key}= needs a {if is_hot { "hot" } else { "cold" }} pipe, unlike \"{name}\""
    )
  }

  position
}

fn Draft.find_pipe(self, entry: Entry, name: Str) -> Size {
  @pipe_positions.get(name) else fail entry.mistake("there's no pipe \"{name}\" above this line")
}

fn Draft.finish(self) -> House {
  supply = @supply else fail house_mistake("the house needs a supply")
  heater = @heater else fail house_mistake("the house needs a heater")
  shower = @shower else fail house_mistake("the house needs a shower")
  if not is_degree_above(shower.temperature, supply.temperature)
      or not is_degree_above(heater.temperature, shower.temperature) {
    fail house_mistake("the shower has to be 1 °C or more above the supply, and below the heater")
  }

  if not is_degree_above(shower.scald_temperature, shower.temperature) {
    fail house_mistake("the shower's scald= has to be 1 °C or more above its temperature=")
  }

  House { supply, hot_temperature: heater.temperature, pipes: @pipes, shower, fixtures: @fixtures }
}

// As floats, 32.3 is a hair under a degree above 31.3.
fn is_degree_above(warmer: F64, cooler: F64) -> Bool { warmer - cooler >= 1.0 - 1.0e-9 }

fn house_mistake(message: Str) -> Mistake { Mistake { line_number: none, message } }
