// A board's three weights, in tonnes.
import ../rules/ledger { Totals }

pub type Tonnes = Decimal(1)

pub data RoundedTotals { collected: Tonnes, aboard: Tonnes, tipped: Tonnes }

// Three figures that were each rounded wouldn't always add up, so one has to give way. That's the
// weight aboard, which leaves the weight tipped to change only with a weighbridge ticket.
pub fn in_tonnes(kg: Totals) -> RoundedTotals {
  proved require kg.collected == kg.aboard + kg.tipped
  claim -50 < excess_kg(result.collected, kg.collected) <= 50
  claim -50 < excess_kg(result.tipped, kg.tipped) <= 50
  claim -100 < excess_kg(result.aboard, kg.aboard) < 100
  claim result.collected.units == result.aboard.units + result.tipped.units

  // Rounding never puts a load on empty trucks, or shows them with less than nothing.
  claim if kg.aboard == 0 { result.aboard.units == 0 }
  claim if kg.aboard > 0 { result.aboard.units >= 0 }

  (collected, tipped) = (nearest_tenth(kg.collected), nearest_tenth(kg.tipped))
  RoundedTotals { collected, aboard: collected - tipped, tipped }
}

fn nearest_tenth(kg: Int) -> Tonnes { Tonnes.units((kg + 50).floor_div(100)) }

// A figure's units are tenths of a tonne.
spec fn excess_kg(shown: Tonnes, true_kg: Int) -> Int { shown.units * 100 - true_kg }
