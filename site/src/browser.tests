// These run in Chromium, with the real loudspeaker.
import test_tabs { css, open_tab, role, wait }
import ./rules/parts { Part, step_name, steps }

with test_tabs

test "the voice starts up, and keeps going through a count-in and a mute" {
  set_time_limit(120s)
  tab = open_tab("/")
  tab.click("Your turn")
  tab.key_down("f")
  wait(700ms)
  tab.click("Mute")
  wait(700ms)
  tab.click("Unmute")
  expect tab.count(role(:alert)) == 0
}

test "Slowly can be switched on and off again, by its switch, its label or the keyboard" {
  set_time_limit(120s)
  tab = open_tab("/")
  way = each("switch", "label", "keyboard")
  for is_slow in [true, false, true] {
    match way {
      "switch" => tab.click("Slowly")
      "label" => tab.click(css("label"))
      else => tab.press_in("Slowly", "space")
    }

    // The first bar starts 30 ticks into a sheet that's 242 ticks wide if it's slow, or else 176.
    style = tab.attribute(css(".bar", text: "F big"), "style") else panic("the bar has no style")
    expect style.contains(if is_slow { "left: 12.4%" } else { "left: 17.05%" })
    expect tab.is_checked("Slowly") == is_slow
    expect tab.is_focused(css("#sing")) == (way != "keyboard")
  }
}

test "on a phone, all three ribbons show above the keys" {
  set_time_limit(120s)
  tab = open_tab("/")
  tab.resize(390, 800)
  lanes = tab.bounding_box(css(".mouth .lanes"))
  expect lanes.y + lanes.height <= tab.bounding_box(css(".seats")).y
  expect not tab.overflows_horizontally(css("html"))
}

test "nothing that's done at random breaks the page" {
  set_time_limit(180s)
  open_tab("/").run_random_steps(40)
}

test "on a phone that's on its side, a tap on a key doesn't scroll the ribbons away" {
  set_time_limit(120s)
  tab = open_tab("/")
  tab.resize(667, 331)
  tab.scroll_by(css(".seats"), 0.0, 1000.0)
  before = tab.bounding_box(css(".sheet")).y
  tab.tap("Breath: big")
  wait(500ms)
  expect tab.bounding_box(css(".sheet")).y == before
}

test "no tap or click scrolls the page, however far it is from the main button" {
  set_time_limit(120s)
  tab = open_tab("/")

  // It takes the lower of these to push the main button off a screen that's on its side.
  tab.resize(667, each(240, 170))
  for (edge, targets) in [
    (
      1000.0,
      [
        css(".mouth .keycap:last-child"),
        css(".pitch .players button:last-child"),
        css(".mouth .lanes"),
      ],
    ),
    (-1000.0, [css("h1"), css(".toolbar button:first-child"), css(".deck button:first-child")]),
  ] {
    tab.scroll_by(css(".seats"), 0.0, edge)
    before = tab.bounding_box(css("h1")).y
    for target in targets {
      tab.tap(target)
      tab.click(target)
      expect tab.bounding_box(css("h1")).y == before and tab.is_focused(css("#sing"))
    }
  }
}

test "Space starts a take while the mouse is holding a key on the screen" {
  set_time_limit(120s)
  tab = open_tab("/")
  tab.point_at("Breath: big", 10.0, 10.0)
  tab.pointer_down()
  tab.press("space")
  expect tab.texts(css(".count")) == ["3"]
  expect tab.attribute("Breath: big", "aria-pressed") == "true"
}

test "no key on the screen takes the focus from the main button, by either mouse button" {
  set_time_limit(120s)
  tab = open_tab("/")
  for part in Part.all {
    for step in steps {
      label = "{part.title}: {step_name(part, step)}"
      tab.point_at(label, 10.0, 10.0)
      tab.pointer_down()
      expect tab.is_focused(css("#sing"))
      tab.pointer_up()
      tab.right_click(label)
      expect tab.is_focused(css("#sing"))
    }
  }
}
