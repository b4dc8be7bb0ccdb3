// The package's four calls, each followed by a check of the rules that any answer has to keep.

import emd { Decomposition, Gathered, Gathering, Noise, Options, Positive, Rhythm }
import ./gathering_rules { expect_gathered }
import ./rules { expect_rules_hold }

pub fn decompose(series: [F64], options: Options = Options {}) -> Decomposition {
  found = emd.decompose(series, options)
  expect_rules_hold(series, found, options.sample_rate)
  found
}

pub fn decompose_with_noise(
  series: [F64],
  noise: Noise = Noise {},
  options: Options = Options {},
) -> Decomposition {
  found = emd.decompose_with_noise(series, noise, options)
  expect_rules_hold(series, found, options.sample_rate)
  found
}

pub fn gather(
  found: Decomposition,
  settings: Gathering = Gathering {},
  sample_rate: Positive = 1.0,
) -> Gathered {
  gathered = emd.gather(found, sample_rate, settings)
  expect_gathered(found, gathered, sample_rate)
  gathered
}

pub fn gather_groups(
  found: Decomposition,
  groups: [List<Int>],
  sample_rate: Positive = 1.0,
) -> Gathered {
  gathered = emd.gather_groups(found, sample_rate, groups)
  expect_gathered(found, gathered, sample_rate)
  gathered
}

// Gathers a decomposition that has to hold just one rhythm, and returns that.
pub fn only_rhythm(found: Decomposition, sample_rate: Positive = 1.0) -> Rhythm {
  rhythms = gather(found, Gathering {}, sample_rate).rhythms
  expect rhythms.size == 1
  rhythms[0]
}
