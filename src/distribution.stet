// The distributions that lifetimes and the lengths of jobs are drawn from.
import random { Rng }
import ./spans { Span, max_span }

pub type Distribution =
  | fixed(Span)
  | uniform(low: Span, high: Span)
  | exponential(mean: Span)
  | weibull(shape: F64, scale: Span)
  | lognormal(median: Span, sigma: F64)

pub const forms =
  "a time such as 8h, 'uniform 2h to 6h', 'exponential mean 8h', 'weibull shape 2 scale 8h' "
    + "or 'lognormal median 8h sigma 0.5'"

fn parse_positive(text: Str) -> F64? {
  number = try spans.parse_number(text)
  if number > 0.0 { number } else { none }
}

// Reads one of the `forms`.
pub fn parse(words: [Str]) -> Distribution? {
  match words {
    [time] => :fixed(try spans.parse(time))
    ["uniform", from, "to", to] => {
      low = try spans.parse(from)
      high = try spans.parse(to)
      if low <= high { :uniform(low, high) } else { none }
    }
    ["exponential", "mean", mean] => :exponential(try spans.parse(mean))
    ["weibull", "shape", shape, "scale", scale] =>
      :weibull(try parse_positive(shape), try spans.parse(scale))
    ["lognormal", "median", median, "sigma", sigma] =>
      :lognormal(try spans.parse(median), try parse_positive(sigma))
    else => none
  }
}

// Draws from the exponential distribution whose mean is 1.
fn unit_exponential(edit rng: Rng) -> F64 { -(1.0 - rng.float()).ln() }

// Everything takes at least a millisecond, so that time moves on. Cutting a draw down to `max_span`
// changes nothing, since no run lasts longer.
fn to_span(milliseconds: F64) -> Span { milliseconds.round().to_int_clamped(1, max_span) }

pub fn Distribution.draw(self, edit rng: Rng) -> Span {
  match self {
    :fixed(time) => time
    :uniform(low, high) => rng.between(low, high)
    :exponential(mean) => to_span(F64(mean) * unit_exponential(edit rng))
    :weibull(shape, scale) => to_span(F64(scale) * unit_exponential(edit rng).pow(1.0 / shape))
    :lognormal(median, sigma) => to_span(F64(median) * (sigma * rng.normal()).exp())
  }
}
