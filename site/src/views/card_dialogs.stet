// The dialogs that name a new card, and ask before one is deleted.
import widgets/dialog
import ../rules/deck { Refusal }
import ../state/shelf
import ../state/stage
import ./focus
import ./words

var is_naming = false

// Nobody is asked to think of a name for a draft that can't be kept.
pub fn ask_for_name() {
  if stage.draft?.flaw() is some(flaw) { return stage.refuse(:flawed(flaw)) }
  stage.interrupt()
  @is_naming = true
}

fn stop_naming() {
  @is_naming = false
  focus.return_to_main_button()
}

pub action ask_to_delete(id: Text, name: Text) {
  skip if running

  stage.interrupt()
  is_sure = await dialog.confirm(
    "Delete “{name}”?",
    detail: "Its stars go with it.",
    accept: "Delete",
    is_destructive: true,
  )
  if is_sure { stage.delete_card(id) }
  focus.return_to_main_button()
}

pub view CardDialogs() {
  if @is_naming { <Naming/> }
  <dialog.ConfirmDialog/>
}

view Naming() {
  var name = ""
  var refusal: Refusal? = none

  fn keep() {
    draft = stage.draft else panic("the draft stays while it's being named")
    card = shelf.keep(draft, @name) catch reason {
      @refusal = reason
      return
    }

    stage.choose_card(card)
    stop_naming()
  }

  <dialog.Dialog aria-label="Keep this card" on.close={stop_naming()}>
    <form on.submit={keep()}>
      <label>
        "Name your card"
        <input autofocus autocomplete="off" enterkeyhint="done" value={edit @name}/>
      </label>
      <p role="status">
        if @refusal is some(reason) {
          <b class="danger">{words.refusal(reason)}</b>
        } else {
          "Up to 12 characters."
        }
      </p>
      <footer>
        <button type="button" on.click={stop_naming()}>"Back"</button>
        <button class="primary">"Keep it"</button>
      </footer>
    </form>
  </dialog.Dialog>
}
