// Decides whether a shower is steady already, so that there's nothing to advise.
import ./replacement { Outcome }
import ./spray { Comfort, Tenths, to_tenths }
import ./tally { Tally }

// Below this average swing, there's nothing to steady, and rounding would decide the ranking.
const negligible_swing = 0.005

// Nobody could feel a change of this many degrees, or the loss of this percentage of the flow.
const unfelt_degrees: Tenths = 0.9
const unfelt_percent = 9

// `today` is the outcome that `total` gives.
pub fn is_steady(today: Outcome, total: Tally, comfort: Comfort) -> Bool {
  has_negligible_swing(today) or is_unfelt(total, comfort)
}

pub fn has_negligible_swing(today: Outcome) -> Bool { today.swing < negligible_swing }

// Whether nobody could feel even the worst cases, going by the changes that the report shows.
pub fn is_unfelt(total: Tally, comfort: Comfort) -> Bool {
  // The same limits, in tenths of a degree and of a liter.
  claim result
    == (total.hottest.case?.spray.temperature is some(high)
      and total.coldest.case?.spray.temperature is some(low)
      and total.weakest.case?.spray is some(weak)
      and high.units <= to_tenths(comfort.set).units + 9
      and low.units >= to_tenths(comfort.set).units - 9
      and 1000 * weak.flow.units > 905 * to_tenths(comfort.full_flow).units
      and weak.temperature is not none)

  (some(hottest), some(coldest), some(weakest)) =
    (total.hottest.case, total.coldest.case, total.weakest.case) else return false
  (some(most), some(least)) =
    (comfort.warming(hottest.spray), comfort.warming(coldest.spray)) else return false
  most <= unfelt_degrees
    and least >= -unfelt_degrees
    and comfort.flow_change(weakest.spray) >= -unfelt_percent
    and weakest.spray.temperature is not none
}
