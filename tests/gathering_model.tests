// Compares gathering with README.md's rules, worked out in whole numbers so that nothing rounds.

import emd { Decomposition, Gathering }
import random
import ./by_hand { built }
import ./checked
import ./gathering_rules { expect_gathered, members_of, shares_of, typical_frequency }

// With so few samples and levels, ties and exact limits are common.
const size = 4

fn some_oscillations(edit rng: random.Rng) -> List<List<Int>> {
  List.filled_by(1 + rng.below(7), _ => {
    strength = 1 + rng.below(3)
    List.filled_by(size, _ => strength * (rng.below(4) - 1))
  })
}

fn scaled_by(oscillations: [List<Int>], exponent: Int) -> Decomposition {
  built(oscillations.map(values => values.map(value => F64(value).ldexp(exponent))))
}

fn products(oscillations: [List<Int>], a: [Int], b: [Int]) -> Int {
  var total = 0
  for i in 0..size {
    total += a.sum(number => oscillations[number][i]) * b.sum(number => oscillations[number][i])
  }

  total
}

// Compares squared likenesses as fractions. The setting is in tenths.
fn joined(oscillations: [List<Int>], tenths: Int) -> List<List<Int>> {
  var groups: List<List<Int>> = List.filled_by(oscillations.size, number => [number])
  loop {
    var best = 0, best_above = 0, best_below = 1
    for k in 1..groups.size {
      (a, b) = (groups[k - 1], groups[k])
      above = max(products(oscillations, a, b), 0).pow(2)
      below = products(oscillations, a, a) * products(oscillations, b, b)
      if above * best_below > best_above * below {
        best = k
        best_above = above
        best_below = below
      }
    }

    if 100 * best_above < tenths * tenths * best_below { return groups }
    slower = groups.remove(best)
    groups[best - 1].append(slower)
  }
}

fn cycles_of(oscillations: [List<Int>], group: List<Int>) -> F64 {
  F64(size)
    * typical_frequency(emd.gather_groups(scaled_by(oscillations, 0), 1.0, [group]).rhythms[0])
}

test "joining and setting aside agree with the model, at any scale" (seed: Int) {
  var rng = random.new(seed)
  for _ in 0..20 {
    oscillations = some_oscillations(edit rng)
    (tenths, twentieths, hiss) = (1 + rng.below(10), rng.below(6), F64(rng.below(4)) / 4.0)
    groups = joined(oscillations, tenths)
    total = groups.sum(group => products(oscillations, group, group))
    kept = groups.filter(group => {
      energy = products(oscillations, group, group)
      20 * energy >= twentieths * total
        and F64(energy) > hiss * hiss * (3.0 * cycles_of(oscillations, group) + 30.0)
    })

    exponent = [0, 1010, -1070][rng.below(3)]
    found = scaled_by(oscillations, exponent)
    (likeness, least_share) = (F64(tenths) / 10.0, F64(twentieths) / 20.0)
    settings = Gathering { likeness, least_share, hiss: hiss.ldexp(exponent) }
    gathered = checked.gather(found, settings)
    expect members_of(gathered) == kept
    expect shares_of(gathered)
      == kept.map(group => F64(products(oscillations, group, group)) / F64(total))
  }
}

test "my own groups agree with the model, in any order" (seed: Int) {
  var rng = random.new(seed)
  oscillations = some_oscillations(edit rng)

  // Those that fall in the last pile aren't listed.
  var piles = List.filled(4, List<Int>())
  for number in 0..oscillations.size { piles[rng.below(4)].push(number) }
  var listed = piles[..3].filter(pile => not pile.is_empty())
  groups = listed.sorted()
  for edit group in listed { rng.shuffle(edit group) }

  found = scaled_by(oscillations, 0)
  gathered = checked.gather_groups(found, listed)
  expect members_of(gathered) == groups

  energies = groups.map(group => products(oscillations, group, group))
  total = energies.sum() + piles[3].sum(number => products(oscillations, [number], [number]))
  expect shares_of(gathered) == energies.map(energy => F64(energy) / F64(max(total, 1)))
}

test "the rules hold for any floats and any settings" (
  rows: List<[F64; 4]>,
  sample_rate: emd.Positive,
  settings: Gathering,
) {
  found = built(rows.map(row => copy row[..]) + [List.filled(4, 0.0)])
  gathered = emd.gather(found, sample_rate, settings) catch refusal {
    expect match refusal {
      :values_not_finite(number) => rows[number].any(value => not value.is_finite())
      :overflow => rows.any(row => row.any(value => value.abs() > 1e300))
      else => false
    }

    return
  }

  expect_gathered(found, gathered, sample_rate)
}
