// Where a series doesn't turn for a long time, there's nothing to draw envelopes through.

import emd { Decomposition, Noise, Options }
import ./rules { expect_rules_hold }
import ./signals { plus, tone, white_noise }

type Sound = hiss | chord
type Quiet = at_start | in_middle | at_end | sloping

fn recording(sound: Sound, quiet: Quiet, seed: Int) -> List<F64> {
  loud = match sound {
    :hiss => white_noise(100, seed)
    :chord => plus(tone(100, 6.1), tone(100, 17.0 + F64(seed), phase: F64(seed)))
  }

  silence = List.filled(1000, 0.0)
  match quiet {
    :at_start => silence + loud
    :in_middle => loud + silence + loud
    :at_end => loud + silence
    :sloping => loud + List.filled_by(1000, i => F64(i) / 1000.0)
  }
}

// No oscillation, and nothing in the trend, is out of proportion to the series.
fn expect_in_proportion(series: [F64], found: Decomposition) {
  expect_rules_hold(series, found)

  (low, high) = (series.min() else return, series.max() else return)
  allowed = 3.0 * (high - low)
  expect found.trend.all(value => low - allowed <= value <= high + allowed)
  for oscillation in found.oscillations {
    expect (oscillation.values.map(value => value.abs()).max() else 0.0) <= allowed
  }
}

test "a recording that ends in silence gets no huge oscillations there" {
  series = white_noise(200, 167) + List.filled(2000, 0.0)
  expect_in_proportion(series, emd.decompose(series))
}

// Each further sift is another chance for a swing to grow.
const thorough = Options { tolerance: 1e-9, max_sifts: 100 }

test "the parts stay in proportion wherever the series is quiet, however long it's sifted" {
  series = recording(each(Sound.all), each(Quiet.all), each(0..6))
  expect_in_proportion(series, emd.decompose(series, each(Options {}, thorough)))
}

test "with noise, however faint, the parts stay in proportion wherever the series is quiet" {
  series = recording(:hiss, each(Quiet.all), each(0..2))
  noise = Noise { pairs: 1, strength: each(0.2, 1e-30) }
  expect_in_proportion(series, emd.decompose_with_noise(series, noise, thorough))
}
