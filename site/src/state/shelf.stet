// The trophies that this browser has kept.
import storage
import ../rules/cards { Card }
import ../rules/trophies { Trophy }
import ../rules/verdict { Verdict }

live saved = storage.slot("trophies", Map<Text, Trophy>())

pub fn trophy(card: Card) -> Trophy { @saved.value.get(card.name) else Trophy {} }

pub fn award(card: Card, verdict: Verdict) {
  @saved.change(it => it[card.name] = (it.get(card.name) else Trophy {}).after(verdict))
}
