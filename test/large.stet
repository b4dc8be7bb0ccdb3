// Decomposes and gathers long series, on real threads, and checks the rules that a user relies on.

import emd
import math { tau }
import random

// The series is white noise, so this also checks for about one oscillation to an octave, and that
// each has the right periods.
fn check_parts_add_back(name: Str, series: [F64], found: emd.Decomposition) {
  var worst = 0.0
  for i, value in series {
    var total = found.trend[i]
    for oscillation in found.oscillations { total += oscillation.values[i] }
    worst = max(worst, (total - value).abs())
  }

  for each in found.oscillations { check_periods(each.periods(), each.frequency) }

  Console.print("{name}: {found.oscillations.size} oscillations, which add back within {worst}")
  if not (worst < 1e-12) { panic("the parts don't add back") }
  if not (10 <= found.oscillations.size <= 25) {
    panic("noise has about one oscillation an octave")
  }
}

fn check_periods(periods: [F64?], frequencies: [F64]) {
  if periods.size != frequencies.size { panic("there isn't an item for each frequency") }
  for i, frequency in frequencies {
    is_right = match periods[i] {
      some(period) => (period * frequency).is_near(1.0, 1e-15)
      none => frequency == 0.0
    }

    if not is_right { panic("a period isn't one over its frequency") }
  }
}

// Checks that gathering takes no longer than is allowed, that its parts add back, and that each
// rhythm has the right periods.
fn check_gathering(series: [F64], found: emd.Decomposition, allowed: Duration) {
  start = Clock.monotonic()
  gathered = emd.gather(found, 1.0)
  took = Clock.monotonic() - start

  var worst = 0.0
  for i, value in series {
    var total = gathered.trend[i] + gathered.leftover[i]
    for rhythm in gathered.rhythms { total += rhythm.values[i] }
    worst = max(worst, (total - value).abs())
  }

  for rhythm in gathered.rhythms {
    check_periods(rhythm.periods(), rhythm.frequency)
    check_periods([rhythm.typical_period()], [rhythm.typical_frequency])
  }

  Console.print("{gathered.rhythms.size} rhythms in {took}, which add back within {worst}")
  if not (worst < 1e-12) { panic("the rhythms don't add back") }
  if took > allowed {
    panic("gathering took longer than decomposing, which took {allowed}")
  }
}

// The tide stops after an eighth of the series, and its level then rises and levels off.
fn check_drift_and_rest() {
  rise = List.filled_by(250_000, i => 200.0 / (1.0 + (F64(125_000 - i) / 5000.0).exp()))
  tide = List.filled_by(rise.size, i => (tau * F64(min(i, 31_050)) / 12.42).cos())
  found = emd.decompose(List.filled_by(rise.size, i => rise[i] + tide[i]))
  cycles = math.sum(found.oscillations[0].frequency)
  worst = List.filled_by(rise.size, i => (found.trend[i] - rise[i]).abs()).max() else 0.0

  Console.print("a tide and a rest: {cycles} cycles, and the trend is within {worst}")
  if not cycles.is_near(2500.0, 2.0) { panic("the tide's cycles weren't counted") }

  // The tide's wiggles are 2 deep, and README.md allows three times that.
  if not (worst <= 6.0) { panic("the rise isn't the trend") }
}

fn main() {
  var rng = random.new(1), series = List<F64>()
  for _ in 0..1_000_000 { series.push(rng.normal()) }

  start = Clock.monotonic()
  plain = emd.decompose(series)
  took = Clock.monotonic() - start
  check_parts_add_back("a million samples", series, plain)
  if not plain.oscillations.all(each => each.is_clean) { panic("an oscillation isn't clean") }
  check_gathering(series, plain, took)

  (part, noise) = (series[..10_000], emd.Noise { pairs: 20 })
  assisted = emd.decompose_with_noise(part, noise)
  check_parts_add_back("ten thousand, with noise", part, assisted)
  if assisted != emd.decompose_with_noise(part, noise) { panic("the same seed gave two answers") }

  check_drift_and_rest()
}
