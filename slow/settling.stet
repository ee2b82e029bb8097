// Checks that every combination settles, in enough houses of ordinary sizes that some have several
// taps on the brink of running dry. It takes about six minutes on four cores:
//
//     stet build slow/settling.stet -o tmp/settling && tmp/settling
import /src/survey { Survey }
import /test/random_houses { Style, random_house, random_thermostatic_house }

fn main() -> u8 {
  for seed in 0..4000 {
    style: Style = if seed % 4 == 0 { :weak } else { :ordinary }
    for home in [random_house(seed, style, 20), random_thermostatic_house(seed, style, 20)] {
      study = Survey.new(home, 100) else panic("this shower has water")
      if study.tally_all().unsettled > 0 {
        Log.line("seed {seed} didn't settle, with a mixer that's {home.shower.mixer}")
        return 1
      }
    }
  }

  Console.print("All settled.")
  0
}
