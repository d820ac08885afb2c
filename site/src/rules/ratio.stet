// Exact fractions, so that nothing is rounded on the way through the gearbox.

pub type Positive = Int where it > 0

// A positive fraction in its lowest terms.
pub type Ratio { pub readonly top: Positive, pub readonly bottom: Positive }

pub fn Ratio.new(top: Positive, bottom: Positive) -> Ratio {
  claim result.top * bottom == top * result.bottom

  shared = top.gcd(bottom)
  Ratio { top: top / shared, bottom: bottom / shared }
}

// Multiplies by `times / over`.
pub fn Ratio.scaled(self, times: Positive, over: Positive) -> Ratio {
  claim balances(result, over, self, times)

  Ratio(@top * times, @bottom * over)
}

// Whether a × a_times is exactly b × b_times.
pub spec fn balances(a: Ratio, a_times: Int, b: Ratio, b_times: Int) -> Bool {
  a.top * a_times * b.bottom == b.top * b_times * a.bottom
}

pub fn Ratio.to_float(self) -> F64 { F64(@top) / F64(@bottom) }

pub fn Ratio.written(self) -> Text {
  if @bottom == 1 { "{@top}" } else { "{@top}/{@bottom}" }
}

expect Ratio(88, 22).written() == "4"
expect Ratio(1, 4).scaled(23, 82).written() == "23/328"
