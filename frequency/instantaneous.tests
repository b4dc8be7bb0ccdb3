import ../tests/signals { distance, plus, tone, white_noise }

test "a tone has its frequency and amplitude, right to the ends" {
  period = each(2.5, 7.3, 40.0, 170.0)
  found = measure(tone(700, period, 3.0, phase: each(0.0, 1.0, 2.0)))
  expect distance(found.frequency, List.filled(700, 1.0 / period)) < 0.005 / period
  expect distance(found.amplitude, List.filled(700, 3.0)) < 0.015
}

test "a rhythm that speeds up and swells is followed" {
  frequency = List.filled_by(1000, i => 0.02 + 1e-4 * F64(i))
  amplitude = List.filled_by(1000, i => 1.0 + F64(i) / 500.0)
  chirp = List.filled_by(1000, i => amplitude[i] * (tau * F64(i) * (0.02 + 5e-5 * F64(i))).sin())
  found = measure(chirp)

  // The pace changes by a quarter in the first cycle, which no steady continuation can match. The
  // error that this causes falls off in proportion to the distance from that end.
  for i in 0..1000 {
    allowed = if i < 100 { 0.07 } else if i < 300 or i >= 950 { 0.005 } else { 0.001 }
    expect (found.frequency[i] / frequency[i] - 1.0).abs() < allowed
    expect (found.amplitude[i] / amplitude[i] - 1.0).abs() < allowed
  }
}

test "a phase that slips backward has no frequency until it has made up the ground" {
  // The point is the sum of two arms that turn at these rates, of lengths 1 and 1/2. Where they
  // point opposite ways, the short arm's speed wins. The phase is in cycles.
  (slow, fast) = (1.0 / 200.0, 1.0 / 50.0)
  phase = List.filled_by(2000, i => {
    between = tau * (fast - slow) * F64(i)
    slow * F64(i) + (0.5 * between.sin()).atan2(1.0 + 0.5 * between.cos()) / tau
  })

  expect (phase[901] - phase[899]).is_near(-0.02, 1e-3)
  furthest = List.filled_by(2000, i => phase[..i + 1].max() else 0.0)
  found = measure(plus(tone(2000, 1.0 / slow), tone(2000, 1.0 / fast, 0.5)))
  for i in 500..1500 {
    expect found.frequency[i].is_near((furthest[i + 1] - furthest[i - 1]) / 2.0, 0.0005)
  }
}

test "steps that only go forward are counted as they are" (parts: List<u8>) {
  angles = parts.map(part => pi * (F64(part) / 255.0))
  expect advances(angles) == angles
}

test "a step of over half a turn goes forward, and its excess is counted next" {
  (x, y) = ([1.0, 3.5.cos()], [0.0, 3.5.sin()])
  expect distance(advances(angles_swept(x, y) + [1.0]), [pi, 4.5 - pi]) < 1e-12
}

test "the origin is the start of a half turn, whatever the signs of its zeros" {
  swept = angles_swept([each(0.0, -0.0), -1.0], [each(0.0, -0.0), -1.0])
  expect distance(swept, [0.75 * pi]) < 1e-12
}

test "the fastest possible wave has half a cycle per sample" {
  found = measure(List.filled_by(200, i => if i % 2 == 0 { 1.0 } else { -1.0 }))
  expect distance(found.frequency, List.filled(200, 0.5)) < 0.01
}

test "silence has no frequency and no amplitude" {
  expect measure([0.0, -0.0, 0.0]) == Measures { frequency: [0.0; 3], amplitude: [0.0; 3] }
}

test "a lone sample has no frequency, and its size as its amplitude" {
  expect measure([-3.0]) == Measures { frequency: [0.0], amplitude: [3.0] }
  expect measure([]) == Measures { frequency: [], amplitude: [] }
}

test "the size of an oscillation changes only its amplitude" {
  values = white_noise(50, 0)
  exponent = each(-900, 900)
  found = measure(values.map(value => value.ldexp(exponent)))
  expect found.frequency == measure(values).frequency
  expect found.amplitude == measure(values).amplitude.map(value => value.ldexp(exponent))
}
