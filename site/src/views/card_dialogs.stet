// The dialog that names a new card.
import widgets/dialog
import ../rules/deck { Refusal }
import ../state/shelf
import ../state/stage
import ./words

var is_open = false

// Nobody is asked to think of a name for a draft that can't be kept.
pub fn ask_for_name() {
  if stage.draft?.flaw() is some(flaw) { return stage.refuse(:flawed(flaw)) }
  stage.interrupt()
  @is_open = true
}

// Space needs the focus back on the main button.
action close() {
  restart if running

  @is_open = false
  await next_draw()
  Window.focus("sing")
}

pub view CardDialogs() {
  if @is_open { <Naming/> }
}

view Naming() {
  var name = ""
  var refusal: Refusal? = none

  fn keep() {
    draft = stage.draft else panic("the draft stays while it's being named")
    card = shelf.keep(draft, @name) catch reason {
      @refusal = reason
      return
    }

    stage.choose_card(card)
    close()
  }

  <dialog.Dialog aria-label="Keep this card" on.close={close()}>
    <form on.submit={keep()}>
      <label>
        "Name your card"
        <input autofocus autocomplete="off" enterkeyhint="done" value={edit @name}/>
      </label>
      <p role="status">
        if @refusal is some(reason) {
          <b class="danger">{words.refusal(reason)}</b>
        } else {
          "Up to 12 characters."
        }
      </p>
      <footer>
        <button type="button" on.click={close()}>"Back"</button>
        <button class="primary">"Keep it"</button>
      </footer>
    </form>
  </dialog.Dialog>
}
