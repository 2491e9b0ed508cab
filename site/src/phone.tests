// What fits on a phone's screen, and what stays put there. These run in Chromium.
import test_tabs { BoundingBox, BrowserTab, css, open_blank_tab, open_tab, role, wait }
import ./helpers {
  Hold, Unplugged, bars, chosen_card, in_unison, keep, kept_cards, perform, record, shifted,
  sigh_breath, sigh_pitch, status, store_card, stretched,
}
import ./rules/cards { Card }
import ./state/speaker { Loudspeaker }

with test_tabs, Loudspeaker = Unplugged {}

fn screen_of(width: Int, height: Int) -> BoundingBox {
  BoundingBox { x: 0.0, y: 0.0, width: F64(width), height: F64(height) }
}

fn open_phone(width: Int, height: Int) -> BrowserTab {
  tab = open_blank_tab()
  tab.add_touch_screen()
  tab.resize(width, height)
  tab.visit("/")
  tab.set_frame_rate(4)
  tab
}

fn is_within(inner: BoundingBox, outer: BoundingBox) -> Bool {
  outer.x <= inner.x
    and inner.x + inner.width <= outer.x + outer.width
    and outer.y <= inner.y
    and inner.y + inner.height <= outer.y + outer.height
}

// Each of these is a selector, and how many things it finds. The ellipse is the puppet's face.
const needed_to_play: List<(Text, Int)> = [
  (".lanes", 3), (".marks", 3), (".keycap", 9), ("#sing", 1), ("ellipse.felt", 1),
]

const needed_afterward: List<(Text, Int)> = needed_to_play + [(".points", 3), (".timing", 3)]

// Names the things that are missing, partly off the screen, or on top of each other.
fn out_of_view(tab: BrowserTab, screen: BoundingBox, needed: [(Text, Int)]) -> List<Text> {
  found = needed.map(((selector, count)) => (selector, count, tab.bounding_boxes(css(selector))))
  all_boxes = found.flat_map(((_, _, boxes)) => boxes)
  found.filter_map(((selector, count, boxes)) => {
    in_view = boxes.count(
      box => is_within(box, screen) and all_boxes.count(other => other.overlaps(box)) == 1
    )
    if in_view == count { none } else { selector }
  })
}

test "on a phone, all three ribbons show above the keys" {
  set_time_limit(120s)
  tab = open_tab("/")
  tab.resize(390, 800)
  lanes = tab.bounding_box(css(".mouth .lanes"))
  expect lanes.y + lanes.height <= tab.bounding_box(css(".seats")).y
  expect not tab.overflows_horizontally(css("html"))
}

test "a phone on its side shows all that a sneeze needs, before, during and after a take" {
  set_time_limit(120s)
  (width, height) = each((800, 390), (667, 375))
  (tab, screen) = (open_phone(width, height), screen_of(width, height))
  tab.click("Sneeze")
  expect out_of_view(tab, screen, needed_to_play) == []

  tab.press("space")
  wait(1800ms)
  for key in ["s", "k", "down"] { tab.key_down(key) }
  wait(1400ms)
  expect out_of_view(tab, screen, needed_to_play) == []

  for key in ["s", "k", "down"] { tab.key_up(key) }
  wait(4s)
  expect out_of_view(tab, screen, needed_afterward) == []
}

test "every card and the wordiest verdicts fit a phone on its side, and the keys never move" {
  set_time_limit(240s)
  (width, height) = each((800, 390), (667, 375), (667, 331), (932, 430))
  (tab, screen) = (open_phone(width, height), screen_of(width, height))
  keys = tab.bounding_boxes(css(".keycap"))
  others: List<(Text, Int)> = [
    ("h1", 1), (".deck", 1), (".toolbar button", 3), (".cue-card h2", 1), (".cue-card label", 1),
    (".cue-card [role=status]", 1), (".players", 3), ("figcaption", 1),
  ]
  for card in Card.all.reversed() {
    tab.click(card.label)
    expect out_of_view(tab, screen, needed_to_play + others) == []
  }

  perform(tab, stretched(sigh_breath + shifted(sigh_pitch, 400), 70))
  expect status(tab).size > 130
  expect out_of_view(tab, screen, needed_afterward + others + [(".buttons > :not(#sing)", 3)]) == []
  expect tab.bounding_boxes(css(".keycap")) == keys

  tab.click("Page plays Breath")
  perform(tab, [("k", 2000, 2700), ("down", 2000, 2700)])
  expect tab.texts(css(".pitch .timing")) == ["Lagged by 2000 ms, missed 3"]
  expect out_of_view(tab, screen, needed_afterward + others) == []
  expect tab.bounding_boxes(css(".keycap")) == keys
}

test "on a phone that's on its side, both dialogs open at the top and scroll to their last button" {
  set_time_limit(120s)
  tab = open_phone(667, 375)
  for (dialog, last_button) in [("How to play", "Got it"), ("Change keys", "Done")] {
    tab.click(dialog)
    expect is_within(tab.bounding_box(css("dialog h2")), screen_of(667, 375))
    tab.scroll_by(css("dialog"), 0.0, 1000.0)
    expect is_within(tab.bounding_box(last_button), screen_of(667, 375))
    tab.click(last_button)
  }
}

test "on a phone that's on its side, a tap on a key doesn't scroll the ribbons away" {
  set_time_limit(120s)
  tab = open_tab("/")
  tab.resize(667, 331)
  tab.scroll_by(css(".seats"), 0.0, 1000.0)
  before = tab.bounding_box(css(".sheet")).y
  tab.tap("Breath: big")
  wait(500ms)
  expect tab.bounding_box(css(".sheet")).y == before
}

test "no tap or click scrolls the page, however far it is from the main button" {
  set_time_limit(120s)
  tab = open_tab("/")

  // It takes the lower of these to push the main button off a screen that's on its side.
  tab.resize(667, each(240, 170))
  for (edge, targets) in [
    (
      1000.0,
      [
        css(".mouth .keycap:last-child"),
        css(".pitch .players button:last-child"),
        css(".mouth .lanes"),
      ],
    ),
    (-1000.0, [css("h1"), css(".toolbar button:first-child"), css(".deck button:first-child")]),
  ] {
    tab.scroll_by(css(".seats"), 0.0, edge)
    before = tab.bounding_box(css("h1")).y
    for target in targets {
      tab.tap(target)
      tab.click(target)
      expect tab.bounding_box(css("h1")).y == before and tab.is_focused(css("#sing"))
    }
  }
}

test "no label of the sneeze runs past the end of its bar" {
  set_time_limit(120s)
  (width, height) = each((390, 800), (800, 390), (667, 375))
  tab = open_phone(width, height)
  tab.click("Sneeze")
  expect tab.count(css(".bar")) == 9
  for label in tab.texts(css(".bar")) {
    expect not tab.overflows_horizontally(css(".bar", text: label))
  }
}

// These are about as wide as 12 letters can be.
const long_names: List<Text> = List.filled_by(12, i => "MOW WOW MM{i.zero_pad(2)}")

test "each of 21 cards can be reached and chosen, and the chosen one is brought into view" {
  set_time_limit(240s)
  (width, height) = each((1280, 800), (390, 800), (667, 375))
  (tab, screen) = (open_phone(width, height), screen_of(width, height))
  for number, name in long_names { store_card(tab, number, name) }
  tab.reload()
  tab.tap("Make a card")
  expect status(tab) == "The deck is full. Delete a card first."

  others: List<(Text, Int)> = [
    ("h1", 1), (".deck", 1), (".maker", 1), (".toolbar button", 3), (".cue-card h2", 1),
    (".cue-card label", 1), (".delete", 1),
  ]
  for name in Card.all.map(card => Text(card.label)) + long_names {
    // A tap doesn't scroll the row by itself.
    if not is_in_row(tab, name) { tab.scroll_by(css(".deck"), 150.0, 0.0) }
    expect is_in_row(tab, name)
    tab.tap(name)
    expect chosen_card(tab) == name
  }

  expect out_of_view(tab, screen, needed_to_play + others) == []
  expect not tab.overflows_horizontally(css("html"))

  perform(tab, in_unison(0, 1000))
  tab.tap("Next card")
  expect chosen_card(tab) == "Sigh" and is_in_row(tab, "Sigh")
}

// The chosen card is tilted, so its corners may be just outside the row.
fn is_in_row(tab: BrowserTab, name: Str) -> Bool {
  (card, row) = (tab.bounding_box(role(:button, name)), tab.bounding_box(css(".deck")))
  row.x - 2.0 <= card.x and card.x + card.width <= row.x + row.width + 2.0
}

test "a card can be made, kept and deleted by touch, on a phone either way up" {
  set_time_limit(240s)
  (width, height) = each((390, 800), (667, 375), (667, 331))
  (tab, screen) = (open_phone(width, height), screen_of(width, height))
  keys = tab.bounding_boxes(css(".keycap"))
  tab.tap("Make a card")
  wait(2s)
  for i, key in ["Breath: full", "Pitch: mid", "Mouth: ah"] {
    tab.finger_down(key, 10.0, 10.0, finger: i + 1)
  }

  wait(1200ms)
  expect out_of_view(tab, screen, needed_to_play + [(".buttons > :not(#sing)", 2)]) == []
  for finger in 1..=3 { tab.finger_up(finger: finger) }
  wait(2s)
  expect bars(tab) == in_unison(0, 1200) and tab.bounding_boxes(css(".keycap")) == keys
  expect out_of_view(tab, screen, needed_to_play + [(".buttons > :not(#sing)", 3)]) == []
  expect not tab.overflows_horizontally(css("#sing"))

  tab.tap("Keep")
  expect out_of_view(tab, screen, [("dialog input", 1), ("dialog button", 2)]) == []
  tab.type("Name your card", long_names[0])
  tab.tap("Keep it")
  expect chosen_card(tab) == long_names[0] and is_in_row(tab, long_names[0])
  expect tab.bounding_boxes(css(".keycap")) == keys

  tab.tap("Delete card")
  tab.tap("Delete")
  expect kept_cards(tab) == [] and chosen_card(tab) == "Sigh" and is_in_row(tab, "Sigh")
}

// A part changes key every 240 ms, for 6 seconds.
fn busy_part(keys: [Str]) -> List<Hold> {
  List.filled_by(25, i => (keys[i % 3], i * 240, i * 240 + 240))
}

fn shown_figures(tab: BrowserTab) -> List<BoundingBox> {
  if not tab.is_visible(css(".mark small")) { return [] }
  tab.bounding_boxes(css(".mark small")).filter(figure => figure.width > 0.0)
}

// A key that doesn't fit is on a line below its label, where none of it shows.
fn cut_off_keys(tab: BrowserTab) -> Int {
  (labels, keys) = (tab.bounding_boxes(css(".label")), tab.bounding_boxes(css(".label b")))
  List
    .filled_by(labels.size, i => (labels[i], keys[i]))
    .count(((label, key)) => key.overlaps(label) and key.x + key.width > label.x + label.width)
}

test "the busiest card there can be has no label cut off, and no figures that overlap" {
  set_time_limit(240s)
  tab = open_phone(1280, 800)
  for number, name in long_names[..11] { store_card(tab, number, name) }
  others = busy_part(["s", "d", "f"]) + busy_part(["h", "j", "k"])
  mouth = busy_part(["left", "down", "right"])
  record(tab, others + mouth)
  keep(tab, long_names[11])
  expect bars(tab) == others + mouth

  perform(tab, others + shifted(mouth, 100))
  expect tab.texts(css(".timing")) == ["On time", "On time", "Lagged by 100 ms"]

  // An upright phone has never had figures.
  for (width, height, fewest) in [(1280, 800, 7), (390, 800, 0), (667, 375, 4)] {
    tab.resize(width, height)
    figures = shown_figures(tab)
    expect figures.size >= fewest and tab.count(css(".mouth .mark.late")) == 26
    expect figures.all(figure => figures.count(other => other.overlaps(figure)) == 1)
    expect cut_off_keys(tab) == 0
    expect out_of_view(tab, screen_of(width, height), needed_afterward) == []
  }
}
