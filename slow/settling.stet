// Checks that every combination settles, in enough houses of ordinary sizes that some have several
// taps on the brink of running dry. It takes about three minutes on four cores:
//
//     stet build slow/settling.stet -o tmp/settling && tmp/settling
import /src/survey { Survey }
import /test/random_houses { random_house }

fn main() -> u8 {
  for seed in 0..4000 {
    home = random_house(seed, if seed % 4 == 0 { :weak } else { :ordinary }, 20)
    study = Survey.new(home, 100) else panic("this shower has water")
    if study.tally_all().unsettled > 0 {
      Log.line("seed {seed} didn't settle")
      return 1
    }
  }

  Console.print("All settled.")
  0
}
