// Sets a house up for the solvers, as several modules' tests need to.
import ./house { Budget, House, Money }
import ./mixer
import ./network { Network }
import ./replacement { Outcome, outcome_after }
import ./solver { Passes }
import ./survey { Survey }

pub fn network_of(home: House) -> Network {
  Network.new(home, mixer.adjust(home) else panic("this shower has water"))
}

pub fn survey_of(home: House, max_passes: Passes) -> Survey {
  Survey.new(home, max_passes) else panic("this shower has water")
}

pub fn today_in(home: House) -> Outcome { outcome_after(home, [], 100) else panic("this settles") }

pub fn budget_of(amount: Int) -> Budget {
  Budget.of(Money.units(100 * amount)) else panic("that's in range")
}
