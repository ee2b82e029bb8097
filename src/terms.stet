// What the owner asks of any set that they're told to buy.
import ./house { Budget, House }
import ./replacement { bill, cost_of }
import ./sets { PartSet, has_each }

// The set has to have all of the `named` parts, which may come in any order, and more than once.
pub data Terms { budget: Budget, named: List<Size> = [] }

// This is for the claims, and shares nothing with `allow`.
pub spec fn Terms.are_met(self, home: House, parts: [Size]) -> Bool {
  bill(home, parts) <= @budget.units and has_each(parts, @named)
}

pub fn Terms.allow(self, home: House, parts: [Size]) -> Bool {
  claim result == @are_met(home, parts)

  cost_of(home, parts) <= @budget and @named.all(part => parts.has(part))
}

// The parts that the search may take or leave.
pub fn Terms.optional(self, parts: [Size]) -> List<Size> {
  parts.filter(part => not @named.has(part))
}

// The named parts alone, in the order that they're quoted in.
pub fn Terms.least_set(self, quoted: [Size]) -> PartSet { quoted.filter(part => @named.has(part)) }
