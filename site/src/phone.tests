// What fits on a phone's screen. These run in Chromium.
import test_tabs { BoundingBox, BrowserTab, css, open_blank_tab, wait }
import ./helpers { Hold, Unplugged, perform, shifted, sigh_breath, sigh_pitch, status, stretched }
import ./rules/cards { Card }
import ./state/speaker { Loudspeaker }

with test_tabs, Loudspeaker = Unplugged {}

fn screen_of(width: Int, height: Int) -> BoundingBox {
  BoundingBox { x: 0.0, y: 0.0, width: F64(width), height: F64(height) }
}

fn open_phone(width: Int, height: Int) -> BrowserTab {
  tab = open_blank_tab()
  tab.add_touch_screen()
  tab.resize(width, height)
  tab.visit("/")
  tab.set_frame_rate(4)
  tab
}

fn is_within(inner: BoundingBox, outer: BoundingBox) -> Bool {
  outer.x <= inner.x
    and inner.x + inner.width <= outer.x + outer.width
    and outer.y <= inner.y
    and inner.y + inner.height <= outer.y + outer.height
}

// Each of these is a selector, and how many things it finds. The ellipse is the puppet's face.
const needed_to_play: List<(Text, Int)> = [
  (".lanes", 3), (".marks", 3), (".keycap", 9), ("#sing", 1), ("ellipse.felt", 1),
]

const needed_afterward: List<(Text, Int)> = needed_to_play + [(".points", 3), (".timing", 3)]

// Names the things that are missing, partly off the screen, or on top of each other.
fn out_of_view(tab: BrowserTab, screen: BoundingBox, needed: [(Text, Int)]) -> List<Text> {
  found = needed.map(((selector, count)) => (selector, count, tab.bounding_boxes(css(selector))))
  all_boxes = found.flat_map(((_, _, boxes)) => boxes)
  found.filter_map(((selector, count, boxes)) => {
    in_view = boxes.count(
      box => is_within(box, screen) and all_boxes.count(other => other.overlaps(box)) == 1
    )
    if in_view == count { none } else { selector }
  })
}

test "a phone on its side shows all that a sneeze needs, before, during and after a take" {
  set_time_limit(120s)
  (width, height) = each((800, 390), (667, 375))
  (tab, screen) = (open_phone(width, height), screen_of(width, height))
  tab.click("Sneeze")
  expect out_of_view(tab, screen, needed_to_play) == []

  tab.press("space")
  wait(1800ms)
  for key in ["s", "k", "down"] { tab.key_down(key) }
  wait(1400ms)
  expect out_of_view(tab, screen, needed_to_play) == []

  for key in ["s", "k", "down"] { tab.key_up(key) }
  wait(4s)
  expect out_of_view(tab, screen, needed_afterward) == []
}

test "every card and the wordiest verdicts fit a phone on its side, and the keys never move" {
  set_time_limit(240s)
  (width, height) = each((800, 390), (667, 375), (667, 331), (932, 430))
  (tab, screen) = (open_phone(width, height), screen_of(width, height))
  keys = tab.bounding_boxes(css(".keycap"))
  others: List<(Text, Int)> = [
    ("h1", 1), (".deck", 1), (".toolbar button", 3), (".cue-card h2", 1), (".cue-card label", 1),
    (".cue-card [role=status]", 1), (".players", 3), ("figcaption", 1),
  ]
  for card in Card.all.reversed() {
    tab.click(card.label)
    expect out_of_view(tab, screen, needed_to_play + others) == []
  }

  perform(tab, stretched(sigh_breath + shifted(sigh_pitch, 400), 70))
  expect status(tab).size > 130
  expect out_of_view(tab, screen, needed_afterward + others + [(".buttons > :not(#sing)", 3)]) == []
  expect tab.bounding_boxes(css(".keycap")) == keys

  tab.click("Page plays Breath")
  perform(tab, [("k", 2000, 2700), ("down", 2000, 2700)])
  expect tab.texts(css(".pitch .timing")) == ["Lagged by 2000 ms, missed 3"]
  expect out_of_view(tab, screen, needed_afterward + others) == []
  expect tab.bounding_boxes(css(".keycap")) == keys
}

test "on a phone that's on its side, both dialogs open at the top and scroll to their last button" {
  set_time_limit(120s)
  tab = open_phone(667, 375)
  for (dialog, last_button) in [("How to play", "Got it"), ("Change keys", "Done")] {
    tab.click(dialog)
    expect is_within(tab.bounding_box(css("dialog h2")), screen_of(667, 375))
    tab.scroll_by(css("dialog"), 0.0, 1000.0)
    expect is_within(tab.bounding_box(last_button), screen_of(667, 375))
    tab.click(last_button)
  }
}

test "no label of the sneeze runs past the end of its bar" {
  set_time_limit(120s)
  (width, height) = each((390, 800), (800, 390), (667, 375))
  tab = open_phone(width, height)
  tab.click("Sneeze")
  expect tab.count(css(".bar")) == 9
  for label in tab.texts(css(".bar")) {
    expect not tab.overflows_horizontally(css(".bar", text: label))
  }
}
