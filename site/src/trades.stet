// The trades, in the order in which every floor needs them. What a trade leaves wet has to dry for
// `drying_days` before anyone else may start there.
pub table Trade | label: Str | crew: Str      | drying_days: Int {
  concrete      | "Concrete" | "concreters"   | 4
  wiring        | "Wiring"   | "electricians" | 0
  plaster       | "Plaster"  | "plasterers"   | 3
  screed        | "Screed"   | "screeders"    | 5
  paint         | "Paint"    | "painters"     | 1
  joinery       | "Joinery"  | "joiners"      | 0
}

pub fn Trade.comes_before(self, other: Trade) -> Bool { Int(self) < Int(other) }

expect Trade.wiring.comes_before(:plaster)
expect not Trade.plaster.comes_before(:plaster)
