// Drifts for the other tests to put under a rhythm.

import math { tau }

// None of these has more than two turning points, so each is a trend.
pub type Shape =
  | line
  | bowl
  | cubic
  | one_cycle
  | growth
  | logarithm
  | s_curve
  | early_s_curve
  | two_steps
  | ramp
  | decay
  | bump
  | basin
  | bump_and_dip
  | terrace

// Each of these bends gradually, if at all.
pub const gradual_shapes: List<Shape> = [
  :line,
  :bowl,
  :cubic,
  :one_cycle,
  :growth,
  :logarithm,
  :s_curve,
]

// Each of these is level for a good part of its length, where any wiggle makes turning points.
pub const leveling_shapes: List<Shape> = [
  :early_s_curve,
  :two_steps,
  :ramp,
  :decay,
  :bump,
  :basin,
  :bump_and_dip,
]

// The drift spans about `height`, and a negative height turns it over.
pub fn drift(size: Size, shape: Shape, height: F64) -> List<F64> {
  List.filled_by(size, i => {
    t = F64(i) / F64(size)
    height * match shape {
      :line => t
      :bowl => (2.0 * t - 1.0).powi(2)
      :cubic => 5.0 * (t - 0.1) * (t - 0.5) * (t - 0.9)
      :one_cycle => (tau * t).sin() / 2.0
      :growth => (5.0 * (t - 1.0)).exp()
      :logarithm => (1.0 + 10.0 * t).ln() / 2.4
      :s_curve => (10.0 * (t - 0.5)).tanh() / 2.0
      :early_s_curve => (10.0 * (t - 0.4)).tanh() / 2.0
      :two_steps => (25.0 * (t - 0.3)).tanh() / 3.0 + (30.0 * (t - 0.75)).tanh() / 6.0
      :ramp => (3.0 * t - 1.0).clamp(0.0, 1.0)
      :decay => (-8.0 * t).exp()
      :bump => (-(8.0 * (t - 0.45)).powi(2)).exp()
      :basin => (2.0 * t - 1.0).powi(4)
      :bump_and_dip => 10.0 * (t - 0.5) * (-(8.0 * (t - 0.5)).powi(2)).exp()
      :terrace => (2.0 * t - 1.0).powi(3) / 2.0
    }
  })
}

// Goes from about 0 to about `height`, most steeply at its middle, and is level at both ends.
pub fn rise(size: Size, height: F64) -> List<F64> {
  List.filled_by(size, i => height / (1.0 + (F64(size / 2 - i) / (F64(size) / 20.0)).exp()))
}
