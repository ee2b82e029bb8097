// Draws houses of any shape, from ordinary sizes up to the limits of the file's numbers.
import random
import /src/friction { Material }
import /src/house { House, MixerQuote, Money, Price }
import /src/house_file
import /src/mixer
import /src/sets { has_no_repeats }

// The ranges that a random house draws its numbers from. Wild ones reach the file's limits.
pub table Style | pressure: (F64, F64) | bore: (F64, F64) | length: (F64, F64) | flow: (F64, F64)
    | height: F64 {
  ordinary | (1.5, 6.0)  | (7.0, 25.0)  | (0.5, 15.0)    | (4.0, 30.0)  | 8.0
  weak     | (0.2, 1.0)  | (6.0, 20.0)  | (0.5, 15.0)    | (6.0, 60.0)  | 5.0
  wild     | (0.1, 16.0) | (2.0, 200.0) | (0.01, 1000.0) | (0.5, 200.0) | 100.0
}

// A random house whose shower has water, with a quote for about half of its pipes.
pub fn random_house(seed: Int, style: Style, fixture_count: Int) -> House {
  var rng = random.new(seed)
  loop {
    home = house_file.parse(random_text(edit rng, style, fixture_count))
    if mixer.adjust(home) is not none { return home }
  }
}

pub fn thermostatic(take home: House) -> House {
  home.shower.mixer = :thermostatic
  home
}

// Its shower may be set to take almost all of its water from one side.
pub fn random_thermostatic_house(seed: Int, style: Style, fixture_count: Int) -> House {
  var rng = random.new(seed)
  loop {
    var home = thermostatic(random_house(rng.below(1 << 32), style, fixture_count))
    home.shower.temperature = [11.0, 25.0, 38.0, 38.05, 59.0][rng.below(5)]
    home.shower.scald_temperature = max(home.shower.temperature + 1.0, 44.0)
    if mixer.adjust(home) is not none { return home }
  }
}

// It has a quote for a mixer, whose valves may be of any size. One in four is thermostatic already.
pub fn random_house_with_mixer_quote(seed: Int, style: Style, fixture_count: Int) -> House {
  var rng = random.new(seed), home = random_thermostatic_house(seed, style, fixture_count)
  if rng.chance(0.75) { home.shower.mixer = :ordinary }
  cost = Price.of(Money.units(5000 * rng.between(1, 12))) else panic("that's in range")
  home.shower.quote = MixerQuote { valve_flow: draw(edit rng, style.flow), cost }
  home
}

// Every part that has a quote.
pub fn quoted_in(home: House) -> List<Size> {
  claim has_no_repeats(result)

  all = List.filled_by(home.pipes.size + 1, at => Size(at))
  prove has_no_repeats(all)
  all.filter(part => home.price_of(part) is not none)
}

fn random_text(edit rng: random.Rng, style: Style, fixture_count: Int) -> Text {
  var text = "supply pressure={draw(edit rng, style.pressure)}\n"
  (cold_count, hot_count) = (1 + rng.below(7), 1 + rng.below(5))
  for i in 0..cold_count {
    from = if i == 0 or rng.chance(0.05) { "supply" } else { "c{rng.below(i)}"[..] }
    text.add("pipe c{i} from={from} {random_pipe(edit rng, style)}\n")
  }

  text.add("heater from=c{rng.below(cold_count)}\n")
  for i in 0..hot_count {
    from = if i == 0 or rng.chance(0.1) { "heater" } else { "h{rng.below(i)}"[..] }
    text.add("pipe h{i} from={from} {random_pipe(edit rng, style)}\n")
  }

  text.add("shower cold=c{rng.below(cold_count)} hot=h{rng.below(hot_count)} ")
  text.add("valve={draw(edit rng, style.flow)} {random_outlet(edit rng, style)}\n")
  for i in 0..fixture_count {
    (cold, hot) = ("cold=c{rng.below(cold_count)}", "hot=h{rng.below(hot_count)}")
    sides = [cold, hot, "{cold} {hot}"][rng.below(3)]
    text.add("fixture f{i} {sides} busy={1 + rng.below(40)} {random_outlet(edit rng, style)}\n")
  }

  text
}

fn random_pipe(edit rng: random.Rng, style: Style) -> Text {
  var text = "length={draw(edit rng, style.length)} bore={draw(edit rng, style.bore)}"
  text.add(" material={Material.all[rng.below(Material.all.size)].name} bends={rng.below(5)}")
  if rng.chance(0.5) {
    text.add(" new_bore={10 + rng.below(16)} cost={50 * rng.between(1, 12)}")
  }

  text
}

fn random_outlet(edit rng: random.Rng, style: Style) -> Text {
  "height={style.height * (rng.float() * 1.5 - 0.5)} flow={draw(edit rng, style.flow)}"
}

// Each factor of ten in the range is as likely as another.
fn draw(edit rng: random.Rng, range: (F64, F64)) -> F64 {
  range.0 * (range.1 / range.0).pow(rng.float())
}
