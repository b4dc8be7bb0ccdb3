// From a series to its rhythms, where noise has spread each over several oscillations.

import emd { Decomposition, Gathered, Gathering, Noise, Options }
import ./checked
import ./signals { chirp, distance, miss, plus, tone }

fn with_noise(series: [F64], seed: Int, sample_rate: emd.Positive = 1.0) -> Decomposition {
  emd.decompose_with_noise(series, Noise { seed }, Options { sample_rate })
}

// Gathers what was found in a series, and checks that all the parts add back to that series.
fn gather_back(
  series: [F64],
  found: Decomposition,
  sample_rate: emd.Positive = 1.0,
  settings: Gathering = Gathering {},
) -> Gathered {
  gathered = checked.gather(found, settings, sample_rate)
  var total = plus(gathered.leftover, gathered.trend)
  for rhythm in gathered.rhythms { total = plus(total, rhythm.values) }
  expect distance(total, series) < 1e-13
  gathered
}

test "a chirp and a slow tone come back whole" {
  set_time_limit(120s)
  slow_tone = tone(4000, 1000.0 / 3.0)
  series = plus(chirp(), slow_tone)
  rhythms = gather_back(series, with_noise(series, each(0..3), 1000.0), 1000.0).rhythms
  expect rhythms.size == 2 and rhythms.all(rhythm => 0.48 <= rhythm.share <= 0.52)
  expect miss(rhythms[0].values, chirp()) < 0.03 and 39.5 <= rhythms[0].typical_frequency <= 40.5
  expect miss(rhythms[1].values, slow_tone) < 0.03 and 2.95 <= rhythms[1].typical_frequency <= 3.05
}

test "bursts are a rhythm, or the leftover if their share is too small" {
  set_time_limit(120s)
  (slow_tone, fast_tone) = (tone(2000, 200.0), tone(2000, 12.0, 0.2))
  bursts = List.filled_by(2000, i => if 200 <= i % 600 < 400 { fast_tone[i] } else { 0.0 })
  series = plus(slow_tone, bursts)
  found = with_noise(series, each(0..3))

  rhythms = gather_back(series, found).rhythms
  expect rhythms.size == 2
  expect miss(rhythms[0].values, bursts) < 0.1 and miss(rhythms[1].values, slow_tone) < 0.03

  loud = gather_back(series, found, settings: Gathering { least_share: 0.05 })
  expect loud.rhythms == [rhythms[1]]
  expect miss(loud.leftover, bursts) < 0.15
}

// Evenly spread from -1/2 to 1/2, so its standard deviation is 0.29.
fn hiss() -> List<F64> {
  var state = 1, samples = List<F64>()
  for _ in 0..5000 {
    state = 16807 * state % 2147483647
    samples.push(F64(state) / 2147483647.0 - 0.5)
  }

  samples
}

expect distance(hiss()[..2], [-0.49999, -0.36846]) < 1e-5

test "hiss passes for a rhythm until I say how strong it is" {
  set_time_limit(120s)
  series = plus(plus(tone(5000, 25.0), tone(5000, 125.0, 2.0)), hiss())
  found = with_noise(series, each(0..3), 250.0)

  unaware = gather_back(series, found, 250.0).rhythms
  expect unaware.size == 3 and unaware[0].typical_frequency > 60.0

  rhythms = gather_back(series, found, 250.0, Gathering { hiss: 0.3 }).rhythms
  expect rhythms.size == 2
  expect rhythms[0].typical_frequency.is_near(10.0, 0.2)
  expect rhythms[1].typical_frequency.is_near(2.0, 0.04)
}

test "hiss alone has no rhythms, with or without noise" {
  set_time_limit(120s)
  for found in [emd.decompose(hiss()), with_noise(hiss(), each(0..3), 250.0)] {
    expect gather_back(hiss(), found, 250.0, Gathering { hiss: 0.3 }).rhythms == []
  }
}
