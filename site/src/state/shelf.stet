// The cards and the trophies that this browser has kept.
import page
import storage
import ../rules/deck { DeckCard, Kept, Refusal, deal, is_full, keep_draft }
import ../rules/draft { Draft }
import ../rules/trophies { Trophy }
import ../rules/verdict { Verdict }

// These are the nine cards' trophies.
live saved = storage.slot("trophies", Map<Text, Trophy>())

// Each kept card is saved by itself, with its trophy, so that damage to one can't reach another.
live kept = storage.records<Kept>("cards")

pub live cards = deal(@kept.all)
pub live has_room = not is_full(@kept.all)

pub fn trophy(card: DeckCard) -> Trophy {
  match card {
    :built_in(known) => @saved.value.get(known.name) else Trophy {}
    :kept(id, _, _) => @kept.all.get(id)?.trophy else Trophy {}
  }
}

pub fn award(card: DeckCard, verdict: Verdict) {
  match card {
    :built_in(known) =>
      @saved.change(it => it[known.name] = (it.get(known.name) else Trophy {}).after(verdict))
    :kept(id, _, _) => @kept.change(id, it => it.trophy = it.trophy.after(verdict))
  }
}

pub fn keep(draft: Draft, name: Str) -> DeckCard fails Refusal {
  card = keep_draft(draft, name, @kept.all)
  id = page.uuid()
  @kept.set(id, card)
  :kept(id, card.name, card.draft)
}

pub fn delete(id: Str) { @kept.remove(id) }
