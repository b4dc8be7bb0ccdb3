// The Hilbert transform, which delays every frequency in a series by a quarter of its cycle.

import math { tau }

data Complex { re: F64, im: F64 }

// A transform of 2^n points has n stages, each a level of recursion. No list has over 2^48 items.
type Stages = Int where 1 <= it <= 48

// Returns the transform of a series that's followed by zeros up to a power of two, and then
// repeats.
pub fn transform(series: [F64]) -> List<F64> {
  claim result.size == series.size

  stages = max(series.size - 1, 1).bit_width()
  size = 1 << stages

  var points = series.map(value => Complex { re: value, im: 0.0 })
  points.grow_to(size, Complex { re: 0.0, im: 0.0 })
  roots = roots_of_unity(size)
  to_spectrum(edit points, roots, stages)

  // In bit-reversed order, the mean and the highest frequency come first, and neither has a phase
  // to delay. After them, positive frequencies are at even indexes, and negative ones at odd.
  points[..2].fill(Complex { re: 0.0, im: 0.0 })
  for i in 2..size {
    sign = if i % 2 == 0 { 1.0 } else { -1.0 }
    points[i] = Complex { re: sign * points[i].im, im: -sign * points[i].re }
  }

  from_spectrum(edit points, roots, stages)
  points[..series.size].map(point => point.re / F64(size))
}

// For each power of two `half` that's below `size`, item `half + k` is the root of unity that's
// k / (2 * half) of a turn clockwise. So each stage of a transform reads its roots in order.
fn roots_of_unity(size: Size) -> List<Complex> {
  claim result.size == size

  var roots = List.filled(size, Complex { re: 1.0, im: 0.0 })
  for k in 0..size / 2 {
    angle = tau * F64(k) / F64(size)
    roots[size / 2 + k] = Complex { re: angle.cos(), im: -angle.sin() }
  }

  for i in reverse 1..size / 2 { roots[i] = roots[2 * i] }
  roots
}

// A fast Fourier transform, which leaves the spectrum in bit-reversed order. That's the order that
// `from_spectrum` takes, so nothing has to be shuffled. It finishes one half before it starts the
// other, so that most stages work within the cache.
fn to_spectrum(edit points: [Complex], roots: [Complex], stages: Stages) {
  require points.size <= roots.size
  decreases stages
  claim terminates

  half = points.size / 2
  for k in 0..half {
    (a, b) = (points[k], points[half + k])
    points[k] = a.plus(b)
    points[half + k] = a.minus(b).times(roots[half + k])
  }

  if stages > 1 {
    to_spectrum(edit points[..half], roots, stages - 1)
    to_spectrum(edit points[half..], roots, stages - 1)
  }
}

// Undoes `to_spectrum`, except that it leaves each point multiplied by the number of points.
fn from_spectrum(edit points: [Complex], roots: [Complex], stages: Stages) {
  require points.size <= roots.size
  decreases stages
  claim terminates

  half = points.size / 2
  if stages > 1 {
    from_spectrum(edit points[..half], roots, stages - 1)
    from_spectrum(edit points[half..], roots, stages - 1)
  }

  for k in 0..half {
    root = roots[half + k]
    (a, b) = (points[k], points[half + k].times(Complex { re: root.re, im: -root.im }))
    points[k] = a.plus(b)
    points[half + k] = a.minus(b)
  }
}

fn Complex.plus(self, other: Complex) -> Complex {
  Complex { re: @re + other.re, im: @im + other.im }
}

fn Complex.minus(self, other: Complex) -> Complex {
  Complex { re: @re - other.re, im: @im - other.im }
}

fn Complex.times(self, other: Complex) -> Complex {
  Complex { re: @re * other.re - @im * other.im, im: @re * other.im + @im * other.re }
}
