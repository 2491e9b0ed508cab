// What fits on a phone's screen. These run in Chromium.
import test_tabs { BoundingBox, BrowserTab, css, open_tab, wait }
import ./helpers { Unplugged }
import ./state/speaker { Loudspeaker }

with test_tabs, Loudspeaker = Unplugged {}

fn screen_of(width: Int, height: Int) -> BoundingBox {
  BoundingBox { x: 0.0, y: 0.0, width: F64(width), height: F64(height) }
}

fn open_phone(width: Int, height: Int) -> BrowserTab {
  tab = open_tab("/")
  tab.resize(width, height)
  tab.set_frame_rate(4)
  tab
}

fn is_within(inner: BoundingBox, outer: BoundingBox) -> Bool {
  outer.x <= inner.x
    and inner.x + inner.width <= outer.x + outer.width
    and outer.y <= inner.y
    and inner.y + inner.height <= outer.y + outer.height
}

// Each of these is a selector, and how many things it finds. The ellipse is the puppet's face.
const needed_to_play: List<(Text, Int)> = [
  (".lanes", 3), (".marks", 3), (".keycap", 9), ("#sing", 1), ("ellipse.felt", 1),
]

const needed_afterward: List<(Text, Int)> = needed_to_play + [(".points", 3), (".timing", 3)]

// Names the things that are missing, partly off the screen, or on top of each other.
fn out_of_view(tab: BrowserTab, screen: BoundingBox, needed: [(Text, Int)]) -> List<Text> {
  found = needed.map(((selector, count)) => (selector, count, tab.bounding_boxes(css(selector))))
  all_boxes = found.flat_map(((_, _, boxes)) => boxes)
  found.filter_map(((selector, count, boxes)) => {
    in_view = boxes.count(
      box => is_within(box, screen) and all_boxes.count(other => other.overlaps(box)) == 1
    )
    if in_view == count { none } else { selector }
  })
}

test "a phone on its side shows all that a sneeze needs, before, during and after a take" {
  set_time_limit(120s)
  (width, height) = each((800, 390), (667, 375))
  (tab, screen) = (open_phone(width, height), screen_of(width, height))
  tab.click("Sneeze")
  expect out_of_view(tab, screen, needed_to_play) == []

  tab.press("space")
  wait(1800ms)
  for key in ["s", "k", "down"] { tab.key_down(key) }
  wait(1400ms)
  expect out_of_view(tab, screen, needed_to_play) == []

  for key in ["s", "k", "down"] { tab.key_up(key) }
  wait(4s)
  expect out_of_view(tab, screen, needed_afterward) == []
}
