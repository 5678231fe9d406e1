// What a field's numbers have been like in the accepted files, and how far a new file may differ.
//
// Each allowance has two parts. One is for real change from day to day: as much as the history
// shows, with a floor under it. The other is for the error of sampling, which fades as files grow.
import ./records { Figures }
import ./usual { Usual, sigmas }

pub type Baseline {
  pub readonly mean: Usual,
  pub readonly spread: Usual,
  pub readonly skew: Usual,
  pub readonly low: F64,
  pub readonly high: F64,
  count: F64,
  narrowest_spread: F64,  // It's only 0 if they all are.
  pull_on_spread: F64,
  pull_on_skew: F64,

  // This widens the floors while there are too few files to show how much the field varies.
  caution: F64,
}

pub fn Baseline.of(past: [Figures]) -> Baseline? {
  low = try past.min_by(day => day.low)
  high = try past.max_by(day => day.high)
  days = F64(past.size)
  Baseline {
    mean: Usual.of(past.map(day => day.mean)),
    spread: Usual.of(past.map(day => day.spread)),
    skew: Usual.of(past.map(day => day.skew)),
    low: low.low,
    high: high.high,
    count: past.sum(day => F64(day.count)),
    narrowest_spread: past.map(day => day.spread).filter(spread => spread > 0.0).min() else 0.0,
    pull_on_spread: past.sum(day => pull(day, 2)) / days,
    pull_on_skew: past.sum(day => pull(day, 3)) / days,
    caution: 1.0 + 2.0 / days,
  }
}

// The floor is half a spread.
pub fn Baseline.allows_mean(self, today: Figures) -> Bool {
  error = sigmas * @spread.center * @sampling(today)
  rounding = 1e-12 * @mean.center.abs()
  (today.mean - @mean.center).abs()
    <= @mean.leeway(0.5 * @caution * @spread.center) + error + rounding
}

// The floor is a factor of 1.25 either way.
pub fn Baseline.allows_spread(self, today: Figures) -> Bool {
  normal = @spread.center
  factor = F64(1.25).pow(@caution)
  error = sigmas * (0.5 + @skew.center * @skew.center).sqrt() * @sampling(today) + @pull_on_spread
  least = normal - @spread.leeway(normal - normal / factor) - normal * error
  most = normal + @spread.leeway(normal * (factor - 1.0)) + normal * (error + pull(today, 2))

  // In a small file or with a long tail, `least` is below 0, and alone would let the values shrink
  // by any factor. A spread of just 0, as on a dry day, isn't one that has shrunk.
  has_collapsed = 0.0 < today.spread < @narrowest_spread / (factor + error).powi(2)
  least <= today.spread <= most and not has_collapsed
}

// The floor is 0.5, or half the usual skew if that's more.
pub fn Baseline.allows_skew(self, today: Figures) -> Bool {
  size = @skew.center.abs()
  error =
    max(sigmas * F64(6.0).sqrt() * (1.0 + size) * @sampling(today), @pull_on_skew + pull(today, 3))
  (today.skew - @skew.center).abs() <= @skew.leeway(0.5 * @caution * max(size, 1.0)) + error
}

// The least and greatest numbers that aren't outliers. They lie beyond the range that's been seen
// by at least its own width, and by more if the field has a long tail.
pub fn Baseline.limits(self, today: Figures) -> (F64, F64) {
  tail = 1.0 + @skew.center.abs() / 2.0
  margin = (@high - @low) * (@caution * tail + sigmas * @sampling(today))
  (@low - margin, @high + margin)
}

// The standard error of the difference between today's mean and the history's, in spreads.
fn Baseline.sampling(self, today: Figures) -> F64 { (1.0 / F64(today.count) + 1.0 / @count).sqrt() }

// What the one farthest number adds to a standardized moment. In a field with long tails that's
// much of it, and is a matter of luck.
fn pull(day: Figures, power: Int) -> F64 {
  if day.spread == 0.0 { return 0.0 }
  farthest = max(day.high / 2.0 - day.mean / 2.0, day.mean / 2.0 - day.low / 2.0) / day.spread * 2.0
  farthest.powi(power) / F64(day.count)
}
