import ./parts { Part, still }
import ./phrase { notes }

// The proof that a take is never cut short relies on no note being too short to hear.
test "every card gives each player something to do, and time to do it" (card: Card, part: Part) {
  asked = notes(card.example(:natural), part)
  expect asked.size >= 2
  expect asked.all(note => (note.to - note.from) * tick_ms >= 300)
}

test "every card opens with 0.4 seconds of singing" (card: Card, tempo: Tempo) {
  expect card.example(tempo)[..20].all(pose => pose != still)
}

test "a slow example is half as long again" (card: Card) {
  expect card.example(:slow).size * 2 == card.example(:natural).size * 3
}

expect Card.sigh.example(:natural).size == 132
