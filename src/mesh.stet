// How likely the net is to hold a fish of a given length.
import ./samples { Length }

// A `leaky` net holds half of the fish of length `half`. `range` is the difference between the
// lengths at which it holds a quarter and three quarters of them.
pub type Mesh = tight | leaky(half: Length, range: Length)

// Even the smallest fish are sometimes swept up with the rest. Without this, one such fish would
// stand for millions that escaped.
const swept_up = 0.02

// The distance between a bell curve's quartiles, in standard deviations.
const quartile_distance = 1.34898

// Without a range, this takes a fifth of `half`.
pub fn leaky(half: Length, range: Length?) -> Mesh { :leaky(half, range else half.div(5, :up)) }

// The part of the fish of this length that the net holds.
pub fn Mesh.holds(self, length: F64) -> F64 { @holds_of_group(length, 0.0) }

// The part of a bell curve that the net holds. The net's own curve is a cumulative bell curve,
// which is what gives this a closed form.
pub fn Mesh.holds_of_group(self, mean: F64, spread: F64) -> F64 {
  :leaky(half, range) = self else return 1.0
  z = (mean - F64(half)) / spread.hypot(F64(range) / quartile_distance)
  swept_up + (1.0 - swept_up) * part_below(z)
}

// The part of a bell curve that's less than `z` standard deviations above its mean.
pub fn part_below(z: F64) -> F64 { 0.5 * (-z * 0.7071067811865476).erfc() }
