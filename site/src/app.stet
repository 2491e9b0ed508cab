// Three Players, One Sigh. This lays out the page, and hears the keyboard.
import browser
import widgets/tooltips
import ./state/controls
import ./state/speaker { Loudspeaker }
import ./state/stage
import ./views/card_dialogs { CardDialogs }
import ./views/cue_card { CueCard }
import ./views/deck { Deck }
import ./views/seats { Seats }
import ./views/theater { Theater }
import ./views/toolbar { Toolbar }

with Loudspeaker = speaker.WebAudio {}

fn key_down(event: KeyEvent) {
  // These are the browser's shortcuts.
  if event.ctrl or event.meta or event.alt { return }
  speaker.wake()
  if event.key == "Escape" { return stage.stop() }

  // Space is the main button's key, and still works if the focus has fallen off the buttons.
  if event.key == " " and event.target_is_self {
    event.prevent_default()
    if not event.repeat { stage.start_performing() }
    return
  }

  control = controls.keymap.control_for(event.code) else return
  event.prevent_default()
  if not event.repeat { stage.press(control, :keyboard, event.time_stamp) }
}

fn key_up(event: KeyEvent) {
  // A Mac doesn't report the keys that were let go while Command was down.
  if event.key == "Meta" { return stage.interrupt() }
  if controls.keymap.control_for(event.code) is some(control) {
    stage.release(control, :keyboard, event.time_stamp)
  }
}

// A click leaves the focus on the main button, so that Space always starts the next take. Someone
// who's getting around by the keyboard keeps their place, and the page stays where it was scrolled
// to.
fn refocus(event: PointerEvent) {
  if event.click_count == 0 { return }
  button = document.get_element_by_id("sing") else panic("the main button is always drawn")
  button.focus(prevent_scroll: true)
}

view Page() {
  <div
    class="dark"
    role="presentation"
    on.keydown={key_down(event)}
    on.keyup={key_up(event)}
    on.pointerdown={if not event.touch { speaker.wake() }}
    on.click={refocus(event)}
    on.pointerup={speaker.wake()}
  >
    <main class="house">
      <header><h1>"Three Players, " <em>"One Sigh"</em></h1><Deck/><Toolbar/></header>
      <Theater/>
      <CueCard/>
      <Seats/>
    </main>
    <CardDialogs/>
    <tooltips.Tooltips/>
  </div>
}
