// An oscillation's frequencies add up to the cycles that it goes through.

import emd { Noise, Options }
import math
import ./by_hand { rhythm_of }
import ./checked
import ./drift_shapes { drift }
import ./rules { sign_changes }
import ./signals { dying_tone, plus, tone, white_noise }

fn rounded(series: [F64]) -> List<F64> { series.map(value => value.round()) }

test "ten years of a rounded yearly cycle count as ten cycles" {
  series = rounded(tone(3650, 365.0, 20.0))
  found = checked.decompose(series)
  expect found.oscillations.size == 1
  expect 9.7 <= math.sum(found.oscillations[0].frequency) <= 10.3

  per_year = checked.decompose(series, Options { sample_rate: 365.0 }).oscillations[0].frequency
  expect 0.97 <= math.sum(per_year) / 3650.0 <= 1.03
}

test "a slow staircase counts its four cycles" {
  found = checked.decompose(rounded(tone(20_000, 5000.0, 100.0)))
  expect found.oscillations.size == 1
  expect 3.8 <= math.sum(found.oscillations[0].frequency) <= 4.2
}

test "cycles are counted right up to half the sample rate" {
  alternating = List.filled_by(1000, i => if i % 2 == 0 { 1.0 } else { -1.0 })
  expect 495.0 <= math.sum(checked.decompose(alternating).oscillations[0].frequency) <= 500.0
  expect 483.0 <= math.sum(checked.decompose(tone(1000, 2.05)).oscillations[0].frequency) <= 493.0
}

type Wave = sine | square | triangle | lopsided

// Each of these goes through one cycle in each period, and swings about as far as `amplitude`.
fn wave(kind: Wave, period: F64, amplitude: F64) -> List<F64> {
  tone(2000, period, phase: 1.0).map(value => {
    amplitude * match kind {
      :sine => value
      :square => if value > 0.0 { 1.0 } else { -1.0 }
      :triangle => value.asin()
      :lopsided => value.exp() - 1.0
    }
  })
}

test "any steady wave counts one cycle for each period, however it's rounded" {
  period = each(2.01, 2.05, 2.3, 3.7, 10.3, 47.0, 365.0)
  amplitude = each(1.6, 3.0, 20.0, 1e6)
  oscillation = checked.decompose(rounded(wave(each(Wave.all), period, amplitude))).oscillations[0]

  // Near half the sample rate the samples beat, and a coarse wave's faint cycles are rounded away.
  has_lost_some = period < 2.1 and amplitude < 20.0
  cycles = if has_lost_some { F64(sign_changes(oscillation.values)) / 2.0 } else { 2000.0 / period }
  expect math.sum(oscillation.frequency).is_near(cycles, 1.0)
}

// A faint cycle between strong ones can be a loop that the phase slips back through, so a few go
// uncounted. The fastest oscillation has the fewest of those, and the most steps near half a turn.
test "each oscillation of noise counts a cycle for every two zero crossings" {
  for k, oscillation in checked.decompose(white_noise(4000, each(0..5))).oscillations {
    cycles = F64(sign_changes(oscillation.values)) / 2.0
    fewest = if k == 0 { 0.99 * cycles } else { 0.97 * cycles - 3.0 }
    expect fewest <= math.sum(oscillation.frequency) <= 1.005 * cycles + 1.0
  }
}

test "a struck bell counts no cycles once it's silent" {
  bell = rounded(dying_tone(1000, 8.0, 20.0, amplitude: 100.0))
  oscillation = checked.decompose(bell).oscillations[0]
  expect sign_changes(oscillation.values) == 26
  expect 8.0 <= math.sum(oscillation.frequency) <= 15.0
  expect math.sum(oscillation.frequency[150..]) < 1.0
}

test "with noise, no oscillation counts more than half its zero crossings plus two" {
  set_time_limit(120s)
  square = List.filled_by(1000, i => if i % 100 < 50 { 1.0 } else { 0.0 })
  sloping = plus(tone(4000, 275.0), drift(4000, :line, 0.3 * math.tau * 4000.0 / 275.0))
  (series, seed) = each((square, 0), (sloping, 0), (sloping, 1), (sloping, 2))
  for oscillation in emd.decompose_with_noise(series, Noise { seed }).oscillations {
    expect math.sum(oscillation.frequency) <= F64(sign_changes(oscillation.values)) / 2.0 + 2.0
  }
}

type Length = Int where 1 <= it <= 200
type Stretch = held(i8, Length) | silent(Length) | faint_hiss(Length) | ringing(u8, Length)

test "the cycles of any run of sounds and silences are counted" (stretches: List<Stretch>) {
  _ = rhythm_of(stretches.flat_map(stretch => match stretch {
    :held(level, length) => List.filled(length, F64(level))
    :silent(length) => List.filled(length, 0.0)
    :faint_hiss(length) => white_noise(length, length).map(value => value / 1000.0)
    :ringing(pace, length) => tone(length, 2.0 + F64(pace) / 8.0, 100.0, phase: 1.0)
  }))
}

test "a wave that swings further to one side than the other counts all its cycles" {
  lopsided = List.filled_by(4500, i => if i % 45 < 2 { 1.0 } else { -3.0 })
  expect math.sum(rhythm_of(lopsided).frequency).is_near(100.0, 1.0)
}
