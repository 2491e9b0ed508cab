test "the newest key wins, and letting it go returns to the one that's still held" {
  var hands = Hands()
  hands.press(Control { part: :pitch, step: 3 })
  hands.press(Control { part: :mouth, step: 2 })
  hands.press(Control { part: :pitch, step: 1 })
  expect hands.pose() == Trio { breath: 0, pitch: 1, mouth: 2 }
  hands.release(Control { part: :pitch, step: 1 })
  expect hands.pose() == Trio { breath: 0, pitch: 3, mouth: 2 }
}

test "a key that's pressed twice only has to be let go once" (control: Control) {
  var hands = Hands()
  hands.press(control)
  hands.press(control)
  hands.release(control)
  expect hands == Hands()
}
