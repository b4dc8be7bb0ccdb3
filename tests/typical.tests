// Louder cycles count for more in a typical frequency, and every moment of one cycle counts alike.

import emd
import ./by_hand { built }
import ./gathering_rules { expect_gathered }
import ./signals { tone }

fn typical_period(series: [F64]) -> F64 {
  found = emd.decompose(series)
  gathered = emd.gather(found, 1.0)
  expect_gathered(found, gathered)
  expect gathered.rhythms.size == 1
  gathered.rhythms[0].typical_period() else F64.nan()
}

test "office hours repeat every 24 hours" {
  office = List.filled_by(2400, i => if 9 <= i % 24 <= 16 { 1.0 } else { 0.0 })
  expect 23.5 <= typical_period(office) <= 24.5
}

test "a sawtooth and a square wave have their own period" {
  expect 97.0 <= typical_period(List.filled_by(2000, i => F64(i % 100))) <= 103.0
  expect 97.0 <= typical_period(List.filled_by(2000, i => F64(Int(i % 100 < 50)))) <= 103.0
}

test "a tide has its own period" { expect 12.41 <= typical_period(tone(8000, 12.42)) <= 12.43 }

test "cycles that are three times as loud count nine times as much" {
  found = built([tone(1000, 40.0) + tone(1000, 20.0, 3.0)])
  expect 1.88 <= emd.gather(found, 40.0).rhythms[0].typical_frequency <= 1.92
}
