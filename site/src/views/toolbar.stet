// The buttons for sound, keys and help.
import browser
import icons { Icon }
import widgets/dialog
import ../rules/verdict { star_points }
import ../state/speaker
import ../state/stage
import ./focus
import ./key_chooser { KeyChooser }

type Panel = keys | help

pub view Toolbar() {
  var open: Panel? = none

  // The players' keys don't reach the page from a dialog, so nothing can go on behind one.
  fn show_panel(panel: Panel) {
    stage.interrupt()
    @open = panel
  }

  fn hide_panel() {
    @open = none
    focus.return_to_main_button()
  }

  <div class="row toolbar">
    <Tool
      label={if speaker.is_muted { "Unmute" } else { "Mute" }}
      icon={if speaker.is_muted { icons.volume_x } else { icons.volume_2 }}
      on.click={speaker.toggle_mute()}
    />
    <Tool label="Change keys" icon={icons.keyboard} on.click={show_panel(:keys)}/>
    <Tool label="How to play" icon={icons.circle_question_mark} on.click={show_panel(:help)}/>
  </div>
  match @open {
    some(:keys) => <KeyChooser on.close={hide_panel()}/>
    some(:help) => <Help on.close={hide_panel()}/>
    none => {}
  }
}

view Tool(label: Str, icon: icons.Drawing, ...button) {
  <button class="ghost icon" aria-label={label} data-tip={label} ...><Icon name={icon}/></button>
}

view Help(on.close) {
  // The focus starts on the button at the end, which would scroll a low screen down to it.
  task start_at_the_top {
    await next_draw()
    heading = document.get_element_by_id("help") else panic("the heading is always drawn")
    heading.scroll_into_view(block: :end)
  }

  <dialog.Dialog aria-label="How to play" on.close={on.close()}>
    <h2 id="help">"How to play"</h2>
    <ol>
      <li>
        <b>"Take a seat each. "</b>
        "Breath makes the sound, Pitch gives it a note, and Mouth gives it a vowel. The page can fill any seat, but it earns no points."
      </li>
      <li><b>"Listen "</b> "to the card, and watch your own ribbon."</li>
      <li>
        <b>"Sing it back. "</b>
        "After the count, hold each key for as long as its bar. Three people can start late, and choose any pace from half speed to double, as long as they agree. If the page has a seat, it sets the time, so come in on the count and keep the card's pace."
      </li>
      <li>
        <b>"See who led and who lagged. "</b>
        "The words beside the ribbons compare three people with each other, so friends who move as one are all on time. If the page has a seat, or nobody shared any of your cues, they compare you with the card."
      </li>
      <li>
        <b>"Check the rhythm. "</b>
        "The marks under the ribbons always compare you with the card. An arrow shows how many milliseconds early or late you were, a dot is on time, and a cross is a cue that was missed."
      </li>
    </ol>
    <p>
      "A part earns a star at {star_points} points. Earn all three in one take, and the puppet comes alive."
    </p>
    <h3>"Cards of your own"</h3>
    <ol>
      <li>
        <b>"Make a card "</b>
        "counts in, and records up to 6 seconds of singing. Let go of every key to finish. Moves that are nearly together are tidied into one, and the puppet sings you the draft."
      </li>
      <li>
        <b>"Record again "</b>
        "replaces the people's parts, while the page sings its seats from the draft. So one person can build a card a seat at a time."
      </li>
      <li>
        <b>"Keep "</b>
        "names it and adds it to the deck. It has to last a second, and each part needs a note, and a move that it makes with someone else. This browser holds twelve, and Delete card makes room for more."
      </li>
    </ol>
    <footer><button class="primary" on.click={on.close()}>"Got it"</button></footer>
  </dialog.Dialog>
}
