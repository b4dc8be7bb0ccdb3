// Shallow wiggles on a drift don't turn it into an oscillation, and real slow rhythms still come
// out.

import emd { Decomposition, Noise, Rhythm }
import ./gathering_rules { expect_gathered }
import ./rules { expect_rules_hold }
import ./signals { distance, median, plus, tone }

fn tide() -> List<F64> { tone(8000, 12.42) }

fn rise(height: F64) -> List<F64> {
  List.filled_by(8000, i => height / (1.0 + (F64(4000 - i) / 400.0).exp()))
}

fn cubic() -> List<F64> {
  List.filled_by(8000, i => 200.0 * (F64(i) / 4000.0 - 1.0).powi(3))
}

fn decay() -> List<F64> { List.filled_by(8000, i => 30.0 * (-F64(i) / 1000.0).exp()) }

fn rhythms_of(series: [F64], found: Decomposition) -> List<Rhythm> {
  expect_rules_hold(series, found)
  gathered = emd.gather(found, 1.0)
  expect_gathered(found, gathered)
  gathered.rhythms
}

fn expect_tide_and_drift(series: [F64], found: Decomposition, drift: [F64]) {
  expect distance(found.trend, drift) <= 0.25

  rhythms = rhythms_of(series, found)
  expect rhythms.size == 1
  expect 12.3 <= 1.0 / rhythms[0].typical_frequency <= 12.55
  expect 0.95 <= median(rhythms[0].amplitude) <= 1.05
}

test "a tide comes off a drift that levels off, rounded or not" {
  drift = each(rise(200.0), rise(3.0), cubic(), decay())
  exact = plus(tide(), drift)
  for series in [exact, exact.map(value => (10.0 * value).round() / 10.0)] {
    expect_tide_and_drift(series, emd.decompose(series), drift)
  }
}

test "it does with noise too" {
  set_time_limit(120s)
  drift = each(rise(200.0), cubic())
  series = plus(tide(), drift)
  expect_tide_and_drift(series, emd.decompose_with_noise(series, Noise { seed: 0 }), drift)
}

test "a slow rhythm under the tide still comes out, large or faint" {
  (period, amplitude) = each((3000.0, 20.0), (1000.0, 0.1))
  series = plus(tide(), tone(8000, period, amplitude))
  rhythms = rhythms_of(series, emd.decompose(series))
  expect rhythms.size == 2
  expect (1.0 / rhythms[1].typical_frequency).is_near(period, 0.02 * period)
  expect median(rhythms[1].amplitude).is_near(amplitude, 0.05 * amplitude)
}
