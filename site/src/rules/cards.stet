// The nine cards that come with the page. Each asks for a sound, and has the example that the
// puppet sings.
import ./parts { Level, Pose, Trio }
import ./phrase { Phrase, tick_ms }

pub table Card | label: Str | title: Str         | sound: Str      | scene: Str {
  sigh         | "Sigh"     | "A sigh"           | "Haaah-ooh…"    | "The last guest has finally gone home."
  question     | "Question" | "A question"       | "Wh-y-y?"       | "Someone has put your shoes in the fridge."
  gasp         | "Gasp"     | "A delighted gasp" | "Hah! Oooh!"    | "You lift the lid, and it's a puppy."
  oops         | "Uh-oh"    | "An uh-oh"         | "Uh-ohh."       | "That was the only copy of the key."
  wow          | "Wow"      | "A long wow"       | "Wo-o-ow!"      | "The clouds part, and there's the whole sea."
  meow         | "Meow"     | "A meow"           | "Mm-ee-ah-oo"   | "Dinner is four minutes late."
  yawn         | "Yawn"     | "A yawn"           | "Hhh-aaah-mm"   | "It's slide 61 of 140."
  laugh        | "Laugh"    | "A laugh"          | "Hee, ha, hoo!" | "You've only just got yesterday's joke."
  sneeze       | "Sneeze"   | "A sneeze"         | "Ah… ah… choo!" | "The pepper has come off its lid."
}

pub table Tempo | percent: Int {
  natural       | 100
  slow          | 150
}

// The phrase is stretched as a whole, so that rounding doesn't add up from one note to the next.
pub fn Tempo.apply(self, phrase: [Pose]) -> Phrase {
  List.filled_by((phrase.size * @percent).ceil_div(100), tick => phrase[tick * 100 / @percent])
}

pub fn Card.example(self, tempo: Tempo) -> Phrase {
  tempo.apply(beats(self).flat_map(beat => List.filled(beat.ms / tick_ms, beat.pose)))
}

data Beat { ms: Int, pose: Pose }

fn beat(ms: Int, breath: Level, pitch: Level, mouth: Level) -> Beat {
  Beat { ms, pose: Trio { breath, pitch, mouth } }
}

// These names let the beats below be read aloud.
const off = 0
const soft = 1
const full = 2
const big = 3
const low = 1
const mid = 2
const high = 3
const oo = 1
const ah = 2
const ee = 3

fn beats(card: Card) -> List<Beat> {
  match card {
    :sigh => [
      beat(720, big, high, ah),
      beat(720, full, mid, ah),
      beat(720, soft, low, oo),
      beat(480, soft, off, oo),
    ]
    :question => [beat(560, soft, mid, oo), beat(720, full, low, ah), beat(720, full, high, ee)]
    :gasp => [
      beat(560, big, off, ah),
      beat(400, off, off, ah),
      beat(480, full, mid, oo),
      beat(720, big, high, oo),
    ]
    :oops => [
      beat(480, full, high, ah),
      beat(400, off, off, off),
      beat(480, full, mid, ah),
      beat(720, soft, mid, oo),
    ]
    :wow => [
      beat(480, soft, low, oo),
      beat(720, big, high, ah),
      beat(560, full, mid, ah),
      beat(640, full, low, oo),
    ]
    :meow => [
      beat(480, soft, mid, off),
      beat(480, full, high, ee),
      beat(560, big, high, ah),
      beat(640, soft, mid, oo),
    ]
    :yawn => [
      beat(640, full, off, ah),
      beat(720, big, high, ah),
      beat(560, full, mid, ah),
      beat(480, soft, low, oo),
      beat(560, soft, low, off),
    ]
    :laugh => [
      beat(400, big, high, ee),
      beat(320, off, high, ee),
      beat(400, big, mid, ah),
      beat(320, off, mid, ah),
      beat(640, full, low, oo),
    ]
    :sneeze => [
      beat(480, soft, low, ah),
      beat(400, off, off, ah),
      beat(480, full, mid, ah),
      beat(480, off, off, off),
      beat(320, big, off, ee),
      beat(560, big, high, oo),
    ]
  }
}
