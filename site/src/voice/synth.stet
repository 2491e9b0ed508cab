// Makes the voice sample by sample. Air buzzes through the vocal cords or hisses past them, and
// the tract shapes what comes out.
import math { tau }
import ../rules/parts { Pose, still }
import ./body { Body }
import ./tract { Tract }

// The three pitches are half an octave apart, starting from this one.
const lowest_hertz = 180.0
const vibrato_hertz = 5.4

pub type Synth {
  rate: F64,
  pose: Pose = still,
  body: Body = Body {},
  tract: Tract = Tract(),
  seconds: F64 = 0.0,
  // How far the vocal cords are through their cycle, from 0 to 1.
  phase: F64 = 0.0,
  seed: u32 = 1,
  hiss: F64 = 0.0,
}

pub fn Synth.new(rate: F64) -> Synth { Synth { rate } }

pub fn Synth.set_pose(edit self, pose: Pose) { @pose = pose }

// The body moves once for each block, which lasts only a few milliseconds.
pub fn Synth.fill(edit self, edit block: [F32]) {
  duration = F64(block.size) / @rate
  air_before = @body.air
  @seconds += duration
  @body.follow(@pose, duration)
  @tract.shape(@body, @rate)

  phase_step = @hertz() / @rate
  for i in 0..block.size {
    @phase = (@phase + phase_step).floor_mod(1.0)
    air = air_before + (@body.air - air_before) * F64(i) / F64(block.size)

    // The tanh rounds off any peak, so that the output never clips.
    block[i] = F32(@tract.filter(air * @source()).tanh())
  }
}

// A voice that's missing a part is dead steady. A whole one wavers, as a living one does.
fn Synth.hertz(self) -> F64 {
  vibrato = 0.02 * (tau * vibrato_hertz * @seconds).sin()
  drift = 0.006 * ((tau * 1.7 * @seconds).sin() + (tau * 12.3 * @seconds).sin())
  lowest_hertz * (@body.height + @body.life * (vibrato + drift)).exp2()
}

fn Synth.source(edit self) -> F64 {
  // The cords stay open for less of each cycle when the breath is strong, which sounds brighter.
  open_share = 0.85 - 0.3 * @body.air
  opening = min(@phase / open_share, 1.0)
  flow = 6.75 * opening * opening * (1.0 - opening)
  buzz = @body.tone * pulse(opening)
  breathiness = (1.0 - @body.tone) + @body.tone * (0.1 + 0.25 * flow)

  // An open jaw lets through far more of the hiss, so this evens out the whispered vowels.
  0.27 * buzz + 0.28 * breathiness * @next_hiss() / (1.0 + 2.0 * @body.jaw * @body.jaw)
}

// The rate at which air flows faster or slower as the cords open and then snap shut. The last
// factor rounds off the snap, which would otherwise be harsh.
fn pulse(opening: F64) -> F64 {
  (2.0 * opening - 3.0 * opening * opening) * min((1.0 - opening) * 25.0, 1.0)
}

// White noise with its top taken off.
fn Synth.next_hiss(edit self) -> F64 {
  @seed = @seed *% 1_664_525 +% 1_013_904_223
  white = F64(@seed) / 2_147_483_648.0 - 1.0
  @hiss += (white - @hiss) * min(8000.0 / @rate, 1.0)
  @hiss
}
