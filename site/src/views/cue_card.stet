// The card that's being played: what it asks for, its ribbons, and the buttons that run a round.
import icons { Icon }
import ../rules/deck { card_after }
import ../rules/phrase { sounding }
import ../state/shelf
import ../state/stage
import ./card_dialogs
import ./commentary { Commentary }
import ./sheet { Sheet }

pub view CueCard() {
  <section class="cue-card light" aria-label="The card">
    <header>
      <hgroup>
        if stage.is_making {
          <h2>"A new card"</h2>
          <p>"Sing something for your friends to copy."</p>
        } else if stage.card is :built_in(card) {
          <h2>"{card.title} " <q>{card.sound}</q></h2>
          <p>{card.scene}</p>
        } else {
          <h2 class="name">{stage.card.label()}</h2>
          <p>"A card of your own."</p>
        }
      </hgroup>
      if stage.card is :kept(id, name, _) and not stage.is_making {
        <button
          class="ghost delete"
          aria-label="Delete card"
          on.click={card_dialogs.ask_to_delete(id, name)}
        >
          <Icon name={icons.trash}/><span>"Delete card"</span>
        </button>
      }
      // A click moves the focus before any change is reported, which would undo switching this off.
      <label>
        <input
          type="checkbox"
          role="switch"
          checked={stage.tempo == :slow}
          on.click={stage.set_slow(stage.tempo != :slow)}
        />
        "Slowly"
      </label>
    </header>
    <Sheet/>
    <footer>
      <Commentary/>
      <div class="buttons">
        // This comes first, so that a second tap on Cancel can't land on it.
        if stage.draft is not none and not stage.is_performing {
          <button on.click={stage.discard()}><Icon name={icons.trash}/>"Discard"</button>
        }
        <button on.click={stage.demonstrate()}><Icon name={icons.ear}/>"Listen"</button>
        if stage.verdict is some(verdict) and sounding(verdict.attempt.sung) is not none {
          <button on.click={stage.replay()}><Icon name={icons.play}/>"Hear yours"</button>
          <button on.click={stage.choose_card(card_after(stage.card, shelf.cards))}>
            <Icon name={icons.skip_forward}/>"Next card"
          </button>
        }
        // A phone has no Escape key.
        if stage.act is :recording(_) {
          <button on.click={stage.stop()}><Icon name={icons.x}/>"Cancel"</button>
        } else if stage.draft is not none {
          <button on.click={card_dialogs.ask_for_name()}><Icon name={icons.check}/>"Keep"</button>
        }
        <button id="sing" class="primary" autofocus on.click={stage.start_performing()}>
          if stage.is_performing {
            "Start over"
          } else if stage.draft is not none {
            "Record again"
          } else if stage.verdict is none {
            "Your turn"
          } else {
            "Try again"
          }
          <kbd aria-hidden="true">"Space"</kbd>
        </button>
      </div>
    </footer>
  </section>
}
