import ./draft { tidy }
import ./helpers { Sketch, changes, drawn_cards, imitate, in_unison, phrase_of, sing, three_people }
import ./parts { Cast, Part, Trio }
import ./verdict { Verdict }

const second = tidy(phrase_of(in_unison(0, 1000)))

// The ids are in the opposite order to the cards.
fn keep_all(names: List<Text>) -> KeptCards {
  var kept = KeptCards()
  for i, name in names { kept["{99 - i}"] = keep_draft(second, name, kept) }
  kept
}

test "a name has 1 to 12 characters, without the spaces around it" {
  expect keep_draft(
    second,
    each("", "   ", "\u{a0}", "Thirteen long"),
    Map(),
  ) fails Refusal.bad_name
  for name in ["a", "Twelve  long", "<b>Hi</b>", "e\u{301}".repeat(12), "🇳🇱".repeat(12)] {
    expect keep_draft(second, "  {name} ", Map()).name == name
  }
}

test "a name can't be any card's label, in any case" {
  kept = keep_all(["Hmm", "Été"])
  expect keep_draft(second, each(" hmm ", "UH-OH", "éTÉ"), kept) fails Refusal.name_taken
  expect keep_draft(second, each("Oops", "A sigh", "Ete"), kept) succeeds
}

test "a flaw is given before a bad name, and no thirteenth card is made" {
  expect keep_draft(tidy([]), "", Map()) fails Refusal.flawed(:too_short)
  expect not is_full(keep_all(List.filled_by(11, i => "{i}")))
  expect keep_draft(second, "More", keep_all(List.filled_by(12, i => "{i}"))) fails Refusal.full
}

test "kept cards follow Sneeze, oldest first, even after one is deleted" {
  var kept = keep_all(["One", "Two", "Three", "Four"])
  _ = kept.swap_remove("99")
  kept["50"] = keep_draft(second, "Five", kept)
  deck = deal(kept)
  expect deck[8..].map(card => card.label()) == ["Sneeze", "Two", "Three", "Four", "Five"]
  expect deck.map(card => card_after(card, deck)) == deck[1..] + [DeckCard.built_in(:sigh)]
}

expect card_after(:built_in(:sigh), deal(Map())) == :built_in(:question)
expect card_after(:built_in(:sneeze), deal(Map())) == :built_in(:sigh)

test "a card reads back as it was saved, unless it has been damaged" {
  card = keep_draft(second, "Hmm", Map())
  saved = json.encode(card)
  expect json.try_decode<Kept>(saved) == card

  pose = `{"breath":2,"pitch":2,"mouth":2},`
  (from, to): (Text, Text) = each(
    ("Hmm", ""),
    ("Hmm", "Thirteen long"),
    (`"mouth":2`, `"mouth":0`),
    (`"mouth":2`, `"mouth":4`),
    (`"mouth":0`, `"mouth":101`),
    ("[{pose}", "["),
    ("[", "[{pose.replace("2", "1").repeat(11)}"),
    ("[", "[{pose.replace("2", "0").repeat(12)}"),
    ("[", "[{pose.repeat(251)}"),
    ("}", ""),
  )
  expect json.try_decode<Kept>(saved.replace(from, to)) is none
}

test "a card with the highest number doesn't stop another from being kept" {
  var kept = keep_all(["Hmm"])
  kept["99"].number = Int.max_value()
  expect keep_draft(second, "Ooh", kept) succeeds
}

test "a slow card is half as long again, though its notes last an odd number of ticks" {
  draft = tidy(phrase_of(in_unison(0, 700) + [(:breath, 1, 700, 1440)]))
  expect DeckCard.kept("", "Hmm", draft).example(:slow)
    == phrase_of(in_unison(0, 1060) + [(:breath, 1, 1060, 2160)])
}

test "whatever was recorded, a card that's kept can be sung" (
  sketch: Sketch,
  tempo: Tempo,
  seat: Part,
) {
  set_time_limit(120s)
  for phrase in drawn_cards(sketch) {
    card = keep_draft(tidy(phrase), "Hmm", Map())
    example = DeckCard.kept("", card.name, card.draft).example(tempo)
    for part in Part.all {
      moves = changes(example, part)
      expect moves.size >= 2
      for i in 1..moves.size { expect (moves[i] - moves[i - 1]) * 20 >= 240 }
    }

    unaided = Verdict(sing(example, imitate(example)))
    expect unaided.total() == 300 and Part.all.all(part => unaided.timing(part) == :on_time)

    var cast: Cast = three_people
    cast.of(seat) = :page
    helped = Verdict(sing(example, imitate(example), cast))
    expect helped.total() == 200
    for part in Part.all {
      expect helped.ribbons.of(part).missed.is_empty()
      expect helped.ribbons.of(part).answers.all(answer => answer.late_ms == 0)
    }
  }
}

// The alignment tries paces that are 2% apart, and leans toward the card's own. So a copy that's
// much faster than a kept card can lose a few points, though never a star.
test "three people who copy a kept card from a late start, at any pace, bring it alive" (
  sketch: Sketch,
  slowness: u8,
  late: u8,
) {
  set_time_limit(120s)
  for example in drawn_cards(sketch) {
    start = Int(late) % (30 + example.size + 20) - 30
    late_by = Trio { breath: start, pitch: start, mouth: start }
    stretch = 50 + Int(slowness) % 151
    verdict = Verdict(sing(example, imitate(example, late_by, stretch)))
    expect verdict.is_alive() and Part.all.all(part => verdict.timing(part) == :on_time)
    if stretch >= 100 { expect verdict.total() == 300 }
  }
}
