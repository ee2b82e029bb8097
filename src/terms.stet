// What the owner asks of any set that they're told to buy.
import ./house { Budget, House }
import ./replacement { bill, cost_of }

pub data Terms { budget: Budget }

// This is for the claims, and shares nothing with `allow`.
pub spec fn Terms.are_met(self, home: House, parts: [Size]) -> Bool {
  bill(home, parts) <= @budget.units
}

pub fn Terms.allow(self, home: House, parts: [Size]) -> Bool {
  claim result == @are_met(home, parts)

  cost_of(home, parts) <= @budget
}
