// The singer's body, which glides after the keys. It's both heard and drawn.
import ../rules/parts { Part, Pose, rest }

// Breath moves only `air`, Pitch only `tone` and `height`, and Mouth only `jaw` and `smile`. Each
// runs from 0 to 1.
pub data Body {
  air: F64 = 0.0,
  // How firmly the vocal cords are drawn together. Without that, breath is only a whisper.
  tone: F64 = 0.0,
  height: F64 = 0.5,
  jaw: F64 = 0.0,
  smile: F64 = 0.5,
  // This swells while all three parts are in, and brings vibrato and a blush.
  life: F64 = 0.0,
}

const air_levels = [0.0, 0.4, 0.7, 1.0]

// The jaw and the smile for mm, oo, ah and ee.
const mouth_shapes = [(0.0, 0.5), (0.35, 0.0), (1.0, 0.5), (0.35, 1.0)]

pub fn Body.follow(edit self, pose: Pose, seconds: F64) {
  @air = glide(@air, air_levels[pose.breath], seconds / 0.07)

  has_pitch = pose.pitch != rest
  if has_pitch {
    // A voice slides between notes, but comes in nearly on the note after a rest.
    @height = glide(@height, F64(pose.pitch - 1) / 2.0, seconds / (0.01 + 0.17 * @tone))
  }

  @tone = glide(@tone, if has_pitch { 1.0 } else { 0.0 }, seconds / 0.07)

  (jaw, smile) = mouth_shapes[pose.mouth]
  @jaw = glide(@jaw, jaw, seconds / 0.09)
  @smile = glide(@smile, smile, seconds / 0.09)

  is_whole = pose.breath != rest and has_pitch and pose.mouth != rest
  @life = glide(@life, if is_whole { 1.0 } else { 0.0 }, seconds / 0.25)
}

fn Body.after(self, pose: Pose, seconds: F64) -> Body {
  var body = copy self
  body.follow(pose, seconds)
  body
}

spec fn is_same_share(a: Body, b: Body, part: Part) -> Bool {
  match part {
    :breath => identical(a.air, b.air)
    :pitch => identical(a.tone, b.tone) and identical(a.height, b.height)
    :mouth => identical(a.jaw, b.jaw) and identical(a.smile, b.smile)
  }
}

// A part's share of the body depends on its own keys, and on nothing that the others do or did.
pub proof fn each_part_moves_only_its_share(
  bodies: (Body, Body),
  poses: (Pose, Pose),
  part: Part,
  seconds: F64,
) {
  require is_same_share(bodies.0, bodies.1, part), poses.0.of(part) == poses.1.of(part)
  claim is_same_share(bodies.0.after(poses.0, seconds), bodies.1.after(poses.1, seconds), part)
}

// It lands exactly in the end, so that a body at rest is silent and needn't be drawn again.
fn glide(from: F64, to: F64, time_constants: F64) -> F64 {
  if (to - from).abs() < 0.001 { to } else { to + (from - to) * (-time_constants).exp() }
}
