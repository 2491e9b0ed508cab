// The row of cards to choose from, with the stars that each has earned, and the button that
// makes another.
import browser
import ../rules/deck { DeckCard }
import ../rules/parts { Part }
import ../rules/trophies { best }
import ../rules/verdict { star_points }
import ../state/shelf
import ../state/stage

pub view Deck() {
  // Keep and Next card may choose a card that's off the end of the row. Only the row is to move, so
  // the page is put back where it was.
  task show_chosen_card {
    restart on stage.card

    await next_draw()
    chosen = document.query_selector(".deck [aria-pressed=true]") else return
    (left, top) = (window.scroll_x, window.scroll_y)
    chosen.scroll_into_view(block: :nearest, inline: :nearest)
    window.scroll_to(left, top)
  }

  <div class="rack">
    <nav class="deck" aria-label="Cards">
      for i, card in shelf.cards key i { <Thumbnail card={card}/> }
    </nav>
    <button class="plain maker" on.click={stage.record_new_card()}>"Make a card"</button>
  </div>
}

view Thumbnail(card: DeckCard) {
  live trophy = shelf.trophy(card)
  live bests = Part.all.map(part => "{part.title} {best(@trophy, part)}").join(", ")

  <button
    class="plain"
    class.alive={@trophy.came_alive}
    aria-label={card.label()}
    aria-pressed={card == stage.card and not stage.is_making}
    data-tip="Best so far: {@bests}{if @trophy.came_alive { ". It came alive!" } else { "" }}"
    on.click={stage.choose_card(card)}
  >
    {card.label()}
    <span class="stars">
      for part in Part.all {
        <span class={part.name} class.earned={best(@trophy, part) >= star_points}>"★"</span>
      }
    </span>
  </button>
}
