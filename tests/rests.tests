// Cycles are measured as they are, however long the rest before or after them.

import math { pi }
import ./by_hand { rhythm_of }
import ./checked
import ./signals { tone }

fn a_month_and_a_rest() -> List<F64> {
  tone(720, 24.0, 10.0, phase: pi / 2.0).map(value => 10.0 - value) + List.filled(8040, 0.0)
}

test "a month of daily cycles is counted, though the rest of the year is a rest" {
  exact = a_month_and_a_rest()
  for series in [exact, exact.map(value => value.round())] {
    expect 29.0 <= math.sum(checked.decompose(series).oscillations[0].frequency) <= 31.0
  }
}

test "the cycles on both sides of a stuck sensor are counted" {
  month = tone(720, 24.0, phase: pi / 2.0)
  found = checked.decompose(month + List.filled(7200, 1.0) + month)
  expect 59.0 <= math.sum(found.oscillations[0].frequency) <= 61.0
}

test "the daily cycles before the rest have their own period and amplitude" {
  oscillation = checked.decompose(a_month_and_a_rest()).oscillations[0]
  expect oscillation.periods()[72..648]
    .all(period => period is some(hours) and 22.0 <= hours <= 26.0)
  expect oscillation.amplitude[72..648].all(amplitude => 9.0 <= amplitude <= 11.0)
}

type Period = Int where 6 <= it <= 60
type Rest = Int where 0 <= it <= 12
type Cycles = Int where 1 <= it <= 12

// The wave starts and stops at any phase, and holds that level for up to 4,095 samples. It then
// starts again.
test "any cycles are measured as they are, between any rests" (
  period: Period,
  cycles: Cycles,
  phase: u8,
  rests: [Rest; 3],
) {
  wave = tone(cycles * period, F64(period), phase: F64(phase))
  held = rests.map(rest => List.filled((1 << rest) - 1, wave[0]))
  (before, between, after) = (held[0], held[1], held[2])
  rhythm = rhythm_of(before + wave + between + wave + after)
  expect math.sum(rhythm.frequency).is_near(2.0 * F64(cycles), 1.0)

  for start in [before.size, before.size + wave.size + between.size] {
    for i in start + 3 * period..start + wave.size - 3 * period {
      expect (rhythm.frequency[i] * F64(period)).is_near(1.0, 0.08)
      expect rhythm.amplitude[i].is_near(1.0, 0.1)
    }
  }
}
