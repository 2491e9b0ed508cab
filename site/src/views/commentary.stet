// The line under the ribbons, which says what to do next or how it went.
import ../state/stage
import ./words

live remark: (Text, Text) = match (stage.act, stage.verdict) {
  _ if stage.refusal is some(reason) => (words.refusal(reason), "")
  (:singing(_), _) if stage.count is not none =>
    ("Get ready…", "Come in when the line reaches your first key.")
  (:singing(_), _) => ("Sing!", "Hold each key for its bar, and let go at the end.")
  (:recording(_), _) if stage.count is not none =>
    ("Get ready…", "Make up a sound together, up to 6 seconds long.")
  (:recording(_), _) => ("Recording…", "Let go of every key when you're done.")
  _ if stage.draft is some(draft) and draft.phrase.is_empty() =>
    ("Nothing was heard.", "Record again, and hold each key a little longer.")
  _ if stage.draft is not none => (
    "Here's your draft.",
    "Keep it, or record again. Give the page a seat, and it sings that part as it is here.",
  )
  (_, some(verdict)) => (words.headline(verdict), words.summary(verdict))
  (:demonstrating, _) => ("Listen…", "Watch your own ribbon, and the keys that light up.")
  else => (
    "One voice, three players.",
    "Hold a key in each seat to try it, then listen and copy the card. Short of friends? Give the page a seat.",
  )
}

pub view Commentary() {
  <p role="status"><strong>{@remark.0}</strong> <span>" {@remark.1}"</span></p>
}
