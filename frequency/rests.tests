import math { pi }
import ../tests/signals { plus, tone, white_noise }

fn cycles() -> List<F64> { tone(200, 20.0, phase: pi / 2.0) }

// The half cycle runs from sample 196 to 1205, and two cycles take 40 samples.
test "a rest is cut off a little way in from each side" {
  expect stretch_ends(cycles() + List.filled(1000, 1.0) + cycles()) == [204, 1198, 1400]
}

test "a silence, or a pause of under a cycle, isn't a rest" {
  expect stretch_ends(cycles() + List.filled(1000, 0.0) + cycles()) == [1400]
  expect stretch_ends(cycles() + List.filled(10, 1.0) + cycles()) == [410]
}

test "a steady wave has no rests, however lopsided" {
  width = each(1, 10, 50, 99)
  expect stretch_ends(List.filled_by(1000, i => if i % 100 < width { 1.0 } else { -1.0 })) == [1000]
}

test "hiss doesn't make a rest of a slow wave, or hide a real one" {
  hiss = white_noise(4000, each(0..5)).map(value => value / 20.0)
  expect stretch_ends(plus(tone(4000, 400.0), hiss)) == [4000]
  expect stretch_ends(plus(cycles() + List.filled(3800, 1.0), hiss)).size == 2
}
