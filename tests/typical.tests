// Louder cycles count for more in a typical frequency, and every moment of one cycle counts alike.

import emd
import ./by_hand { built, rhythm_of }
import ./checked
import ./gathering_rules { typical_frequency }
import ./signals { plus, tide, tone, white_noise }

fn typical_period(series: [F64]) -> F64 {
  checked.only_rhythm(checked.decompose(series)).typical_period() else F64.nan()
}

test "office hours repeat every 24 hours" {
  office = List.filled_by(2400, i => if 9 <= i % 24 <= 16 { 1.0 } else { 0.0 })
  expect 23.5 <= typical_period(office) <= 24.5
}

test "a sawtooth and a square wave have their own period" {
  expect 97.0 <= typical_period(List.filled_by(2000, i => F64(i % 100))) <= 103.0
  expect 97.0 <= typical_period(List.filled_by(2000, i => F64(Int(i % 100 < 50)))) <= 103.0
}

test "a tide has its own period" { expect 12.41 <= typical_period(tide()) <= 12.43 }

test "cycles that are three times as loud count nine times as much" {
  found = built([tone(1000, 40.0) + tone(1000, 20.0, 3.0)])
  expect 1.88 <= emd.gather(found, 40.0).rhythms[0].typical_frequency <= 1.92
}

type Part = Int where 1 <= it <= 40
type Height = Int where 1 <= it <= 5
type Cycles = Int where 3 <= it <= 30

// Each cycle is a stair of two steps above zero, and another below it.
test "a steady wave of any shape has its own period, wherever it's cut off" (
  steps: [(Height, Part); 4],
  cycles: Cycles,
  skipped: u8,
) {
  var cycle = List<F64>()
  for k, (height, length) in steps {
    cycle.grow_by(length, F64(if k < 2 { height } else { -height }))
  }

  wave =
    List.filled_by(cycles * cycle.size + Int(skipped) / 3, i => cycle[(i + skipped) % cycle.size])
  expect (rhythm_of(wave).typical_frequency * F64(cycle.size)).is_near(1.0, 1e-9)
}

test "a silence before, between or after cycles hardly changes their typical period" {
  (burst, silence) = (tone(200, 20.0, phase: F64(each(0..6))), List.filled(3000, 0.0))
  rhythm = rhythm_of(silence + burst + silence + burst + silence)
  expect (rhythm.typical_frequency * 20.0).is_near(1.0, 0.03)
}

test "a typical frequency is what README.md says" (size: u8, loudness: u8, seed: Int) {
  hiss = white_noise(Int(size) + 1, seed)
  rhythm = rhythm_of(plus(hiss, tone(hiss.size, 50.0, F64(loudness) / 16.0)))
  expect rhythm.typical_frequency.is_near(typical_frequency(rhythm), 1e-12)
}
