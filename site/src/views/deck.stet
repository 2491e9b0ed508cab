// The row of cards to choose from, with the stars that each has earned.
import ../rules/cards { Card }
import ../rules/parts { Part }
import ../rules/trophies { best }
import ../rules/verdict { star_points }
import ../state/shelf
import ../state/stage

pub view Deck() {
  <nav class="deck" aria-label="Cards">
    for card in Card.all { <Thumbnail card={card}/> }
  </nav>
}

view Thumbnail(card: Card) {
  live trophy = shelf.trophy(card)
  live bests = Part.all.map(part => "{part.title} {best(@trophy, part)}").join(", ")

  <button
    class="plain"
    class.alive={@trophy.came_alive}
    aria-label={card.label}
    aria-pressed={card == stage.card}
    data-tip="Best so far: {@bests}{if @trophy.came_alive { ". It came alive!" } else { "" }}"
    on.click={stage.choose_card(card)}
  >
    {card.label}
    <span class="stars">
      for part in Part.all {
        <span class={part.name} class.earned={best(@trophy, part) >= star_points}>"★"</span>
      }
    </span>
  </button>
}
