import math
import ../rules/parts { Level, Trio }

const sample_rate = 48_000.0

fn render(edit synth: Synth, blocks: Int) -> List<F64> {
  var samples = List<F64>(), block = List.filled(128, F32(0.0))
  for _ in 0..blocks {
    synth.fill(edit block)
    for sample in block { samples.push(F64(sample)) }
  }

  samples
}

// A fifth of a second of a pose, once the body has settled into it.
fn held(breath: Level, pitch: Level, mouth: Level) -> List<F64> {
  var synth = Synth(sample_rate)
  synth.set_pose(Trio { breath, pitch, mouth })
  _ = render(edit synth, 225)
  render(edit synth, 75)
}

fn loudness(samples: [F64]) -> F64 { (math.dot(samples, samples) / F64(samples.size)).sqrt() }

// How like itself the sound is after `lag` samples, where 1 is identical.
fn likeness(samples: [F64], lag: Int) -> F64 {
  math.dot(samples[lag..], samples[..samples.size - lag]) / math.dot(samples, samples)
}

// The period, in samples, that fits best between 150 and 400 hertz.
fn period(samples: [F64]) -> Int {
  List.filled_by(200, i => 120 + i).max_by(lag => likeness(samples, lag)) else panic("no lags")
}

// The strength of the harmonics of the low pitch from `first` to `last`.
fn strength(samples: [F64], first: Int, last: Int) -> F64 {
  var total = 0.0
  for harmonic in first..=last {
    var along = 0.0, across = 0.0
    for i, sample in samples[..800] {
      angle = tau * 180.0 * F64(harmonic * i) / sample_rate
      along += sample * angle.cos()
      across += sample * angle.sin()
    }

    total += along.hypot(across)
  }

  total
}

test "there's no sound without breath" { expect loudness(held(0, each(0, 3), each(0, 2))) == 0.0 }

test "more breath is louder" {
  expect 0.02 < loudness(held(1, 2, 2)) < loudness(held(2, 2, 2)) < loudness(held(3, 2, 2))
}

test "breath without pitch is a whisper, which has no note" {
  whisper = held(3, 0, 2)
  expect loudness(whisper) > 0.02 and likeness(whisper, period(whisper)) < 0.3
}

test "the three pitches are 180, 255 and 360 hertz" {
  (pitch, hertz): (Level, F64) = each((1, 180.0), (2, 255.0), (3, 360.0))
  expect (sample_rate / F64(period(held(2, pitch, 0)))).is_near(hertz, 2.0)
}

test "a hum is dead steady, and only the whole voice wavers" {
  expect likeness(held(2, 3, 0), 2000) > 0.75
  expect likeness(held(2, 3, 1), 2000) < 0.6
}

test "ah is strong near 1,000 hertz, ee near 2,500, and oo at neither" {
  (oo, ah, ee) = (held(2, 1, 1), held(2, 1, 2), held(2, 1, 3))
  expect strength(ah, 6, 8) > 3.0 * max(strength(oo, 6, 8), strength(ee, 6, 8))
  expect strength(ee, 13, 15) > 3.0 * strength(oo, 13, 15)
}

test "no run of poses clips, and letting go brings silence" (poses: List<Pose>, is_slow: Bool) {
  var synth = Synth(if is_slow { 16_000.0 } else { sample_rate })
  for pose in poses {
    synth.set_pose(pose)
    expect render(edit synth, 8).all(sample => sample.abs() < 0.9)
  }

  synth.set_pose(still)
  _ = render(edit synth, 250)
  expect loudness(render(edit synth, 2)) < 0.0001
}

// The sharpest corner in the wave. A click is a corner that's far sharper than the voice's own.
fn sharpest(samples: [F64]) -> F64 {
  var most = 0.0
  for i in 2..samples.size {
    most = max(most, (samples[i] - 2.0 * samples[i - 1] + samples[i - 2]).abs())
  }

  most
}

test "no change of keys makes a click" (from: Pose, to: Pose) {
  set_time_limit(120s)
  var synth = Synth(sample_rate)
  synth.set_pose(from)
  var samples = render(edit synth, 100)
  synth.set_pose(to)
  samples += render(edit synth, 100)
  expect sharpest(samples) < 0.02
}

// The throat rounds off a sudden breath, so that would leave no corner for the test above to find.
test "a breath fades in and out, and doesn't start or stop dead" (pitch: Level, mouth: Level) {
  steady = loudness(held(3, pitch, mouth))
  var synth = Synth(sample_rate)
  synth.set_pose(Trio { breath: 0, pitch, mouth })
  _ = render(edit synth, 225)
  synth.set_pose(Trio { breath: 3, pitch, mouth })
  expect loudness(render(edit synth, 4)) < 0.25 * steady
  _ = render(edit synth, 225)
  synth.set_pose(Trio { breath: 0, pitch, mouth })
  expect loudness(render(edit synth, 16)[1024..]) > 0.25 * steady
}
