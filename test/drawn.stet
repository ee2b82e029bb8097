// Draws ordinary old houses with several bathrooms, and a quote for nearly every pipe.
import random
import /src/house { House, MixerQuote, Money, Price }
import /src/house_file
import /src/mixer

// A house's file, as it's being drawn. `wear` is the most of a bore that rust may have taken.
type Draft { rng: random.Rng, wear: F64, text: Text = "" }

// The bathrooms are on up to three floors, and the shower may be in any of them. Houses are
// drawn until one has this many quotes.
pub fn house_with(seed: Int, bathrooms: Int, quotes: Int) -> House {
  require 2 <= bathrooms <= 4, 11 + 2 * bathrooms <= quotes <= 18 + 3 * bathrooms

  var rng = random.new(seed)
  loop {
    var draft = Draft { rng: random.new(rng.next()), wear: 0.5 * rng.float() }
    draft.add_house(bathrooms)
    home = house_file.parse(draft.text)
    has_water = mixer.adjust(home) is not none
    if has_water and home.pipes.count(pipe => pipe.quote is not none) == quotes { return home }
  }
}

// The new mixer's valves may be narrow enough to weaken the shower.
pub fn with_mixer_quote(take home: House, seed: Int) -> House {
  var rng = random.new(seed)
  cost = Price.of(Money.units(500 * rng.between(60, 240))) else panic("that's in range")
  home.shower.quote = MixerQuote { valve_flow: F64(rng.between(8, 30)), cost }
  home
}

fn Draft.add_house(edit self, bathrooms: Int) {
  @text.add("supply pressure={2.5 + 2.0 * @rng.float()}\n")
  @add_pipe("service", "supply", 16, 25, 2000)
  @add_pipe("cellar", "service", 4, 22, 280)
  @add_pipe("garden", if @rng.chance(0.6) { "service" } else { "cellar" }, 8, 16, 220)
  @add_fixture("hose", "cold=garden", 0.5, 22, 3)
  @add_pipe("heater-feed", "cellar", 2, 20, 170)
  @text.add("heater from=heater-feed\n")
  @add_pipe("cold-trunk", "cellar", 6, 20, 340)
  @add_pipe("hot-trunk", "heater", 6, 20, 320)

  @add_pair("kitchen", "trunk", 5, 14, 400)
  @add_fixture("sink", both("kitchen"), 1.5, 9, 12)
  @add_fixture("dishwasher", "hot=hot-kitchen", 0.8, 6, 5)
  laundry = @maybe_add_pair("laundry", "trunk", 3, 14, 400)
  @add_fixture(
    "washer",
    if @rng.chance(0.5) { both(laundry) } else { "cold=cold-{laundry}" },
    -1.0,
    14,
    8,
  )

  var floors: List<Text> = [@maybe_add_pair("hall", "trunk", 4, 20, 450)]
  with_shower = @rng.below(bathrooms)
  for room in 0..bathrooms {
    floor = if room == 0 { 1 } else { @rng.below(3) }
    while floors.size <= floor {
      @add_pair("riser{floors.size}", floors[floors.size - 1], 3, 17, 730)
      floors.push("riser{floors.size}")
    }

    has_shower = room == with_shower
    from = if has_shower {
      @maybe_add_pair("landing", floors[floor], 3, 17, 400)
    } else {
      floors[floor]
    }

    @add_bathroom("bath{room}", from, 3.0 * F64(floor), has_shower)
  }
}

fn Draft.add_bathroom(edit self, name: Str, from: Str, level: F64, has_shower: Bool) {
  @add_pair(name, from, 3, 15, 300)
  @add_fixture("{name}-basin", both(name), level + 1.3, 7, 7)
  if @rng.chance(0.3) {
    @add_pipe("{name}-spur", "cold-{name}", 2, 12, 180)
    @add_fixture("{name}-toilet", "cold={name}-spur", level + 1.0, 10, 7)
  } else {
    @add_fixture("{name}-toilet", "cold=cold-{name}", level + 1.0, 10, 7)
  }

  if has_shower {
    pipes = both(@maybe_add_pair("shower", name, 2, 13, 350))
    @text.add("shower {pipes} height={level + 2.5} flow={@near(9)}\n")
  } else {
    @add_fixture("{name}-tub", both(name), level + 1.0, 14, 6)
  }
}

// Returns the new pair's name, or `from` if this house does without it.
fn Draft.maybe_add_pair(
  edit self,
  name: Str,
  from: Str,
  length: Int,
  bore: Int,
  cost: Int,
) -> Text {
  if @rng.chance(0.4) { return from }
  @add_pair(name, from, length, bore, cost)
  name
}

// A cold and a hot pipe, side by side.
fn Draft.add_pair(edit self, name: Str, from: Str, length: Int, bore: Int, cost: Int) {
  for side in ["cold", "hot"] {
    @add_pipe("{side}-{name}", "{side}-{from}", length, bore, cost)
  }
}

// The length and the cost are typical ones, and the bore is the pipe's when it was new.
fn Draft.add_pipe(edit self, name: Str, from: Str, length: Int, bore: Int, cost: Int) {
  left = F64(bore) * (1.0 - @wear * (0.4 + 0.6 * @rng.float()))
  material = if @rng.chance(0.8) { "rusty" } else { "steel" }
  @text.add("pipe {name} from={from} length={@near(length)} bore={left}")
  @text.add(" material={material} bends={@rng.between(1, 5)}")
  if @rng.chance(0.93) {
    new_bore = if bore > 20 { 25 } else if bore > 14 { 20 } else { 13 }
    @text.add(" new_bore={new_bore} cost={5.0 * (@near(cost) / 5.0).round()}")
  }

  @text.add("\n")
}

fn Draft.add_fixture(edit self, name: Str, pipes: Str, height: F64, flow: Int, busy: Int) {
  @text.add("fixture {name} {pipes} height={height} flow={@near(flow)} busy={@near(busy)}\n")
}

fn Draft.near(edit self, typical: Int) -> F64 { F64(typical) * (0.6 + 0.8 * @rng.float()) }

fn both(pair: Str) -> Text { "cold=cold-{pair} hot=hot-{pair}" }
