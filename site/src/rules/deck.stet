// The deck, which has the nine cards and then those that people have kept.
import json { Json }
import unicode
import ./cards { Card, Tempo }
import ./draft { Draft, Flaw, longest_draft }
import ./phrase { Phrase }
import ./trophies { Trophy }

const most_kept = 12

// A letter with its accents, or an emoji, is one character.
pub type Name = Text where 1 <= unicode.grapheme_count(it) <= 12

// A card that's been kept. Newer cards have higher numbers. What's read from the browser has to
// meet these rules too.
pub data Kept is Json { name: Name, draft: Draft, number: Int, trophy: Trophy }
  where draft.flaw() is none and draft.phrase.size <= longest_draft

// Each card is under an id of its own, so that a new one inherits nothing from an old namesake.
pub type KeptCards = Map<Text, Kept>

pub type DeckCard = built_in(Card) | kept(id: Text, name: Name, draft: Draft)

pub fn DeckCard.label(self) -> Text {
  match self {
    :built_in(card) => card.label
    :kept(_, name, _) => name
  }
}

pub fn DeckCard.example(self, tempo: Tempo) -> Phrase {
  match self {
    :built_in(card) => card.example(tempo)
    :kept(_, _, draft) => tempo.apply(draft.phrase)
  }
}

pub fn deal(kept: KeptCards) -> List<DeckCard> {
  oldest_first = kept.map((id, card) => (id, card)).sorted_by(((id, card)) => (card.number, id[..]))
  Card.all.map(card => DeckCard.built_in(card))
    + oldest_first.map(((id, card)) => DeckCard.kept(id, card.name, card.draft))
}

// The first card comes after the last.
pub fn card_after(card: DeckCard, deck: [DeckCard]) -> DeckCard {
  deck[((deck.find(card) else -1) + 1) % deck.size]
}

pub fn is_full(kept: KeptCards) -> Bool { kept.size >= most_kept }

pub type Refusal = flawed(Flaw) | bad_name | name_taken | full

// Makes a card of a draft, to go after those that are `kept` already.
pub fn keep_draft(draft: Draft, typed: Str, kept: KeptCards) -> Kept fails Refusal {
  require draft.phrase.size <= longest_draft

  spec wanted = unicode.trim(typed)
  spec is_taken = Card.all.any(card => unicode.name_key(card.label) == unicode.name_key(wanted))
    or kept.any((_, card) => unicode.name_key(card.name) == unicode.name_key(wanted))
  claim succeeds
    == (draft.flaw() is none
      and 1 <= unicode.grapheme_count(wanted) <= 12
      and not is_taken
      and kept.size < 12)

  // The card is the draft as it was, and making it earns no points.
  claim if succeeds { result.draft == draft and result.name == wanted }
  claim if succeeds { result.trophy == Trophy {} }

  if draft.flaw() is some(flaw) { fail Refusal.flawed(flaw) }
  name = Name.of(unicode.trim(typed)) else fail Refusal.bad_name
  key = unicode.name_key(name)
  if Card.all.any(card => unicode.name_key(card.label) == key) { fail Refusal.name_taken }
  if kept.any((_, card) => unicode.name_key(card.name) == key) { fail Refusal.name_taken }

  // Another tab may have filled the deck since the recording began.
  if is_full(kept) { fail Refusal.full }

  // A damaged number, however high, mustn't stop other cards from being kept.
  newest = kept.map((_, card) => card.number).max() else 0
  Kept { name, draft, number: newest.saturating_add(1), trophy: Trophy {} }
}
