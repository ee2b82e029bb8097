// A house's plumbing, as its owner describes it. The units are those of the friction module, and
// temperatures are in °C.
import ./friction { Loss, Material }

// A combination of running fixtures has to fit in a vector's lane, with a bit for each.
pub const max_fixtures = 30

pub type Money = Decimal(2)
pub type Price = Money where 0 < it <= 1_000_000_000
pub type Budget = Money where 0 <= it <= 1_000_000_000

// Money, as the owner writes it. `Money.read` would take 2.400 for 2.40, where 2400 may be meant.
pub data Amount { money: Money }

pub Amount is Shown {
  fn text(self) -> Text { "{@money}" }
}

pub Amount is FromText {
  misfit = "has to be a number with at most 2 decimal places"

  fn read(text: Str) -> Amount? {
    decimals = text.lower_ascii().cut('e').0.cut('.').1?.size else 0
    if decimals > 2 { return none }
    Amount { money: try Money.read(text) }
  }
}

// The pipes form a tree. Each is known by its position, and comes after the one that feeds it. A
// hot pipe that leaves the heater is fed by the cold pipe that enters it.
pub data House {
  supply: Supply,
  hot_temperature: F64,
  pipes: List<Pipe>,
  shower: Shower,
  fixtures: List<Fixture>,
}

// Heights are measured from the place where this pressure is.
pub data Supply { pressure: F64, temperature: F64 }

pub data Pipe {
  name: Text,
  feed: Size?,  // This is none for a pipe that starts at the supply.
  is_hot: Bool,
  length: F64,
  bore: F64,
  material: Material,
  bends: Int,
  quote: Quote?,
}

// What it would cost to replace a pipe with new copper of this bore.
pub data Quote { bore: F64, cost: Price }

// What it would cost to fit a new thermostatic mixer, whose valves have this rating.
pub data MixerQuote { valve_flow: F64, cost: Price }

// An ordinary mixer is set once, and a thermostatic one sets itself afresh in every combination.
pub type MixerKind = ordinary | thermostatic

// A cold and a hot valve feed one head. `valve_flow` is each one's rating when it's wide open.
pub data Shower {
  cold: Size,
  hot: Size,
  height: F64,
  head_flow: F64,
  mixer: MixerKind,
  valve_flow: F64,
  temperature: F64,
  scald_temperature: F64,
  quote: MixerQuote?,
}

// A fixture has a tap at the end of each of its pipes, and they share its rated flow equally.
// `busy` is the chance that it's running at any one moment of a shower.
pub data Fixture { name: Text, pipes: List<Size>, height: F64, flow: F64, busy: F64 }

pub fn Pipe.loss(self) -> Loss { friction.pipe(@length, @bore, @material, @bends) }

// The new pipe that its quote is for.
pub fn Pipe.renewed(self) -> Pipe {
  quote = @quote else panic("only a pipe with a quote is replaced")
  Pipe { ..self, bore: quote.bore, material: :copper }
}

// The shower with the new mixer that its quote is for.
pub fn Shower.renewed(self) -> Shower {
  quote = @quote else panic("only a mixer with a quote is replaced")
  Shower { ..self, mixer: :thermostatic, valve_flow: quote.valve_flow }
}

// A *part* is a pipe or the shower's mixer. The mixer's position comes after all of the pipes'.
pub fn House.mixer_part(self) -> Size { @pipes.size }

// Returns none unless there's a quote for this part.
pub fn House.price_of(self, part: Size) -> Price? {
  if part == @mixer_part() { @shower.quote?.cost } else { @pipes.get(part)?.quote?.cost }
}

// A pipe's name has no spaces, so none can be mistaken for the mixer.
pub fn House.name_of(self, part: Size) -> Text {
  if part == @mixer_part() { "the mixer" } else { @pipes[part].name }
}

// The part that the ranking shows under this name, or none if no part with a quote has it.
pub fn House.quoted_part(self, name: Str) -> Size? {
  claim if result is some(part) {
    @price_of(part) is not none and @name_of(part) == name
  } else {
    every part in 0..=@pipes.size { @price_of(part) is none or @name_of(part) != name }
  }

  for part in 0..@mixer_part() + 1 {
    if @price_of(part) is not none and @name_of(part) == name { return part }
  }

  none
}

pub fn Fixture.tap_loss(self) -> Loss { friction.opening(@flow / F64(@pipes.size)) }

// The pressure at this height while nothing runs. It's negative where the water can't reach.
pub fn House.pressure_at(self, height: F64) -> F64 {
  @supply.pressure - height * friction.bar_per_meter
}

// This pipe, and each one that its water has passed through.
pub fn House.route_to(self, last: Size) -> List<Size> {
  var route: List<Size> = [last], at = last
  while @pipes[at].feed is some(feed) {
    route.push(feed)
    at = feed
  }

  route
}

// The parts that carry any of the shower's water.
pub fn House.shower_route(self) -> Set<Size> {
  Set.of(@route_to(@shower.cold) + @route_to(@shower.hot) + [@mixer_part()])
}
