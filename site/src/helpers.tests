// Ways for the page tests to play the page and read it back.
import test_tabs { BrowserTab, css, open_tab, role, wait }
import ./rules/parts { Part }
import ./state/speaker { Loudspeaker }

pub data Unplugged {}

pub Unplugged is Loudspeaker {
  fn switch_on(self) {}
}

pub fn heard(tab: BrowserTab) -> Text { tab.texts(css("figcaption")).join("") }

pub fn lit_keys(tab: BrowserTab) -> List<Text> { tab.texts(css(".keycap[aria-pressed=true] span")) }

pub fn status(tab: BrowserTab) -> Text { tab.texts(css(".cue-card [role=status]")).join("") }

// The labels of the buttons under the ribbons.
pub fn buttons(tab: BrowserTab) -> List<Text> {
  tab.texts(css(".buttons button")).map(text => text.replace("Space", "").trim())
}

// The points and the timing beside each ribbon.
pub fn scores(tab: BrowserTab) -> List<Text> { tab.texts(css(".heading")) }

pub fn points(tab: BrowserTab) -> List<Text> { scores(tab).map(score => score.words().list()[1]) }

// How far across the sheet the moving line is, as a percentage.
pub fn pen_x(tab: BrowserTab) -> F64 {
  style = tab.attribute(css(".pen"), "style") else panic("the pen has no style")
  style.replace("left: ", "").replace("%;", "").to_float() else panic("that's not a percentage")
}

// How far across the sheet each ribbon starts, as a percentage.
pub fn ink_starts(tab: BrowserTab) -> List<F64> {
  Part.all.map(part => {
    path = tab.attribute(css(".{part.name} .ink"), "d") else panic("the ink has no path")
    path.words().list()[1].to_float() else panic("that's not a number")
  })
}

// A key, and the milliseconds after the count-in at which it goes down and comes up.
pub type Hold = (Text, Int, Int)

// The three parts of the sigh, as the card shows them.
pub const sigh_breath: List<Hold> = [("f", 0, 720), ("d", 720, 1440), ("s", 1440, 2640)]
pub const sigh_pitch: List<Hold> = [("k", 0, 720), ("j", 720, 1440), ("h", 1440, 2160)]
pub const sigh_mouth: List<Hold> = [("down", 0, 1440), ("left", 1440, 2640)]
pub const whole_sigh: List<Hold> = sigh_breath + sigh_pitch + sigh_mouth

// Breath's part of the sneeze, and the other two.
pub const sneeze_breath: List<Hold> = [("s", 0, 480), ("d", 880, 1360), ("f", 1840, 2720)]

pub const sneeze_others: List<Hold> = [
  ("h", 0, 480), ("j", 880, 1360), ("k", 2160, 2720), ("down", 0, 1360), ("right", 1840, 2160),
  ("left", 2160, 2720),
]

pub const whole_sneeze: List<Hold> = sneeze_breath + sneeze_others

pub fn shifted(holds: [Hold], ms: Int) -> List<Hold> {
  holds.map(((key, from, to)) => (key, from + ms, to + ms))
}

pub fn stretched(holds: [Hold], percent: Int) -> List<Hold> {
  holds.map(((key, from, to)) => (key, from * percent / 100, to * percent / 100))
}

// Starts a take, and plays it until its last key comes up.
pub fn play(tab: BrowserTab, holds: [Hold], button: Str = css("#sing")) {
  tab.click(button)
  var now = -1800
  moves = holds.flat_map(((key, from, to)) => [(from, true, key), (to, false, key)]).sorted()
  for (time, is_down, key) in moves {
    wait(Duration.from_ms(time - now))
    now = time
    if is_down { tab.key_down(key) } else { tab.key_up(key) }
  }
}

// Plays a take, and waits until its ribbons are lined up.
pub fn perform(tab: BrowserTab, holds: [Hold]) {
  play(tab, holds)
  while not tab.is_visible("Try again") { wait(500ms) }
  wait(1s)
}

// Records a card, and waits for its draft.
pub fn record(tab: BrowserTab, holds: [Hold], button: Str = "Make a card") {
  play(tab, holds, button: button)
  while not tab.is_visible("Record again") { wait(500ms) }
}

pub fn in_unison(from: Int, to: Int) -> List<Hold> {
  [("d", from, to), ("j", from, to), ("down", from, to)]
}

// Three people who are only roughly together, and the card that this makes.
pub const rough_hmm: List<Hold> = [
  ("f", 400, 1100), ("d", 1160, 1900), ("k", 460, 1220), ("h", 1220, 1840), ("down", 540, 1300),
  ("left", 1300, 1980),
]

pub const hmm: List<Hold> = [
  ("f", 0, 700), ("d", 700, 1440), ("k", 0, 700), ("h", 700, 1440), ("down", 0, 700),
  ("left", 700, 1440),
]

table key_called(label: Str) -> Str {
  "←"  => "left"
  "↓"  => "down"
  "→"  => "right"
  else => label
}

// Reads the bars' times back from where they're drawn, while no take has stretched the sheet. The
// first starts 600 ms into it.
pub fn bars(tab: BrowserTab) -> List<Hold> {
  var drawn = List<(Text, F64, F64)>()
  for part in Part.all {
    for i, label in tab.texts(css(".{part.name} .bar b")) {
      style = tab.attribute(css(".{part.name} .bar:nth-of-type({i + 1})"), "style") else ""
      (left, right) = (percent_in(style, "left"), 100.0 - percent_in(style, "right"))
      drawn.push((key_called(label).lower_ascii(), left, right))
    }
  }

  start = drawn.map(bar => bar.1).min() else return []
  drawn.map(((key, left, right)) => (key, ms_at(left, start), ms_at(right, start)))
}

fn percent_in(style: Str, property: Str) -> F64 {
  value = style.cut_text("{property}: ").1 else panic("the style has no {property}")
  value.cut('%').0.to_float() else panic("that's not a percentage")
}

fn ms_at(x: F64, start: F64) -> Int { (30.0 * (x - start) / start).round().to_int_clamped() * 20 }

pub fn keep(tab: BrowserTab, name: Str) {
  tab.click("Keep")
  tab.type("Name your card", name)
  tab.click("Keep it")
}

// Opens the page, and chooses one of the nine.
pub fn open_card(label: Str) -> BrowserTab {
  tab = open_tab("/")
  tab.click(label)
  tab
}

// Opens the page, and makes a card that has just these notes.
pub fn open_kept(name: Str, holds: [Hold]) -> BrowserTab {
  tab = open_tab("/")
  record(tab, holds)
  keep(tab, name)
  expect bars(tab) == holds
  tab
}

// The names of the cards that come after the nine.
pub fn kept_cards(tab: BrowserTab) -> List<Text> {
  tab.texts(css(".deck button:nth-child(n + 10)")).map(text => text.replace("★", "").trim())
}

pub fn chosen_card(tab: BrowserTab) -> Text { tab.name_of(css(".deck [aria-pressed=true]")) }

pub fn bests(tab: BrowserTab, card: Str) -> Text {
  tip = tab.attribute(role(:button, card), "data-tip") else panic("the card has no tip")
  tip.strip_prefix("Best so far: ") else panic("the tip doesn't give the card's bests")
}

pub const no_points = "Breath 0, Pitch 0, Mouth 0"
pub const all_points = "Breath 100, Pitch 100, Mouth 100. It came alive!"

// Saves a card as an earlier visit would have. It lasts a second, and Pitch has its star.
pub fn store_card(tab: BrowserTab, number: Int, name: Str) {
  phrase = List.filled(50, `{"breath":2,"pitch":2,"mouth":2}`).join(",")
  saved = `{"name":"NAME","draft":{"phrase":[PHRASE]},"number":NUMBER,"trophy":{"pitch":90}}`
    .replace("PHRASE", phrase)
    .replace("NUMBER", "{number}")
    .replace("NAME", name)
  tab.store_file("cards/{number}", saved.bytes)
}
