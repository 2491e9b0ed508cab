import ../rules/parts { Level, Part }

fn share(body: Body, part: Part) -> (F64, F64) {
  match part {
    :breath => (body.air, 0.0)
    :pitch => (body.tone, body.height)
    :mouth => (body.jaw, body.smile)
  }
}

test "what one player does never moves another's share of the body" (
  poses: List<(Pose, Level)>,
  changed: Part,
) {
  var body = Body {}, other = Body {}
  for (pose, level) in poses {
    var different = copy pose
    different.of(changed) = level
    body.follow(pose, 0.05)
    other.follow(different, 0.05)
  }

  expect Part.all.all(part => part == changed or share(body, part) == share(other, part))
}
