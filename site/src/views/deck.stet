// The row of cards to choose from.
import ../rules/cards { Card }
import ../state/stage

pub view Deck() {
  <nav class="deck" aria-label="Cards">
    for card in Card.all {
      <button class="plain" aria-pressed={card == stage.card} on.click={stage.choose_card(card)}>
        {card.label}
      </button>
    }
  </nav>
}
