// The throat and mouth, as a chain of resonances that turn a buzz or a hiss into a vowel.
import math { pi, tau }
import ./body { Body }

// The lowest three resonances of a vowel, in hertz.
const mm = [260.0, 1100.0, 2400.0]
const oo = [370.0, 850.0, 2650.0]
const ah = [840.0, 1280.0, 2850.0]
const ee = [370.0, 2550.0, 3200.0]

// This is how far the jaw is open for oo and ee.
const narrow_jaw = 0.35

fn formant(index: Int, jaw: F64, smile: F64) -> F64 {
  narrow = mix(oo[index], ee[index], smile)
  if jaw < narrow_jaw { return mix(mm[index], narrow, jaw / narrow_jaw) }
  mix(narrow, ah[index], (jaw - narrow_jaw) / (1.0 - narrow_jaw))
}

fn mix(from: F64, to: F64, share: F64) -> F64 { from + (to - from) * share }

pub type Tract { resonators: [Resonator; 5] = [Resonator {}; 5] }

pub fn Tract.new() -> Tract { Tract {} }

pub fn Tract.shape(edit self, body: Body, rate: F64) {
  (jaw, smile) = (body.jaw, body.smile)

  // Closed lips send the sound through the nose, which damps the upper resonances.
  damping = mix(6.0, 1.0, min(jaw / narrow_jaw, 1.0))

  // Open vocal cords damp the lowest, which keeps a whisper from ringing like a bottle.
  @resonators[0].tune(formant(0, jaw, smile), mix(320.0, 120.0, body.tone), rate)
  @resonators[1].tune(formant(1, jaw, smile), 130.0 * damping, rate)
  @resonators[2].tune(formant(2, jaw, smile), 220.0 * damping, rate)
  @resonators[3].tune(3900.0, 320.0 * damping, rate)
  @resonators[4].tune(4800.0, 450.0 * damping, rate)
}

pub fn Tract.filter(edit self, input: F64) -> F64 {
  var sample = input
  for edit resonator in @resonators { sample = resonator.filter(sample) }
  sample
}

// A filter with two poles, as in Klatt's synthesizer. It remembers its last two outputs.
type Resonator { feedback: (F64, F64) = (0.0, 0.0), last: (F64, F64) = (0.0, 0.0) }

fn Resonator.tune(edit self, hertz: F64, bandwidth: F64, rate: F64) {
  radius = (-pi * bandwidth / rate).exp()
  @feedback = (2.0 * radius * (tau * hertz / rate).cos(), -radius * radius)
}

fn Resonator.filter(edit self, input: F64) -> F64 {
  (first, second) = @feedback
  output = (1.0 - first - second) * input + first * @last.0 + second * @last.1
  @last = (output, @last.0)
  output
}
