import ./alignment { as_counted }
import ./allowances { Stretch }
import ./cards { Card, Tempo }
import ./helpers {
  Held, Sketch, alone, changes, drawn_cards, imitate, in_rhythm, on_time, phrase_of, sigh, sing,
  three_people,
}
import ./parts { Cast, Level, Pose, Step, steps, still }
import ./phrase { Note, Phrase, level_at, notes }

fn all_points(verdict: Verdict) -> List<Int> { Part.all.map(part => Int(verdict.points(part))) }

test "a faithful copy earns full marks at any pace" {
  example = Card.all[each(0..9)].example(:natural)
  verdict = Verdict(sing(example, imitate(example, stretch: each(50, 77, 100, 133, 200))))
  expect verdict.total() == 300 and verdict.is_alive()
  expect Part.all.all(part => verdict.timing(part) == :on_time)
}

test "a faithful copy earns full marks at half speed, even if it starts late" {
  example = Card.all[each(0..9)].example(:natural)
  late = each(25, 100)
  expect Verdict(sing(example, imitate(example, trio(_ => late), stretch: 200))).total() == 300
}

test "the leader and the laggard are named, and only they lose points" {
  verdict = Verdict(sing(sigh, imitate(sigh, Trio { breath: -8, pitch: 0, mouth: 12 })))
  expect Part.all.map(part => verdict.timing(part)) == [:led(160), :on_time, :lagged(240)]

  // Breath misses 5 ticks at each of 4 cues, and hits 132 - 3 * 5. So that's 117 of 137.
  // Mouth misses 9 ticks at each of 3 cues, and hits 132 - 2 * 9. So that's 114 of 141.
  expect all_points(verdict) == [85, 100, 80]
  expect verdict.total() == 265 and not verdict.is_alive()
}

test "the page sings perfectly, and earns nothing" (cast: Cast) {
  verdict = Verdict(sing(sigh, imitate(sigh), cast))
  expect all_points(verdict) == Part.all.map(part => if cast.of(part) == :page { 0 } else { 100 })
  expect verdict.is_alive() == (cast == three_people)
}

test "someone who plays alone is measured against the page's time" (card: Card, part: Part) {
  example = card.example(:natural)
  verdict = Verdict(sing(example, imitate(example, trio(_ => 10)), alone(part)))
  expect verdict.timing(part) == :lagged(200)
}

test "a short gap between two keys costs nothing" {
  var gappy = copy sigh
  for tick in 34..38 { gappy[tick].pitch = 0 }
  expect Verdict(sing(sigh, imitate(gappy))).total() == 300
}

test "singing on after the end costs points" {
  encore = sigh
    + List.filled(20, Trio { breath: 0, pitch: 0, mouth: 0 })
    + List.filled(44, Trio { breath: 0, pitch: 0, mouth: 3 })
  expect all_points(Verdict(sing(sigh, imitate(encore)))) == [100, 100, 75]
}

test "drumming on all three keys earns no star" (card: Card) {
  example = card.example(:natural)
  drumming: List<Pose> = List.filled_by(example.size, tick => trio(_ => tick / 4 % 3 + 1))
  expect all_points(Verdict(sing(example, imitate(drumming)))).all(points => points < 50)
}

test "leaning on one key earns no star" {
  example = Card.all[each(0..9)].example(:natural)
  step: Step = each(1, 2, 3)
  leaning: List<Pose> = example.map(pose => trio(_ => step))
  expect all_points(Verdict(sing(example, imitate(leaning)))).all(points => points < star_points)
}

test "any keys at all can be judged" (held: List<(Pose, u8)>, cast: Cast) {
  phrase = held.flat_map(((pose, ticks)) => List.filled(ticks % 40, pose))
  verdict = Verdict(sing(sigh, phrase, cast))
  expect verdict.total() <= 100 * verdict.people().size
}

test "a cue is missed or not by the alignment, and not by the count" {
  // Breath leaves out its second key, and taps its first again after the end.
  var sung = copy sigh
  for tick in 36..72 { sung[tick].breath = 0 }
  sung += List.filled(10, still) + List.filled(5, Trio { ..still, breath: 3 })

  // Starting 40 ticks late puts both presses of that key out of reach of the count.
  verdict = Verdict(sing(sigh, imitate(sung, trio(_ => 40))))
  expect verdict.alignment == Alignment { start: 70, stretch: 100 }
  expect Part.all.map(part => verdict.ribbons.of(part).missed) == [[36], [], []]
  expect verdict.ribbons.breath.answers.map(answer => answer.tick) == [70, 142, 202]
}

// One player holds a level, from a tick of the take and for some ticks, in place of the right one.
data Slip { part: Part, level: Level, from: u8, ticks: u8 }

fn with_slips(take phrase: Phrase, slips: [Slip]) -> Phrase {
  for slip in slips {
    to = Int(slip.from) + slip.ticks % 40
    phrase += List.filled(max(0, to - phrase.size), still)
    for tick in Int(slip.from)..to { phrase[tick].of(slip.part) = slip.level }
  }

  phrase
}

// The README's rule for points, which looks at every tick within 60 ms.
fn plain_points(verdict: Verdict, part: Part) -> Int {
  var right = 0, counted = 0
  for tick in -1500..1500 {
    held = level_at(verdict.attempt.sung, part, verdict.alignment.take_tick(tick))
    allowed = List.filled_by(7, i => level_at(verdict.attempt.example, part, tick - 3 + i))
    if held != 0 and allowed.has(held) { right += 1 }
    if held != 0 or allowed.all(level => level != 0 and level == allowed[0]) { counted += 1 }
  }

  100 * right / counted
}

test "a take with slips in it gets the plain rule's points, and one mark for each cue" (
  card: Card,
  slips: List<Slip>,
  stretch: Stretch,
  late: u8,
) {
  set_time_limit(120s)
  example = card.example(:natural)
  phrase = with_slips(imitate(example, trio(_ => Int(late % 80) - 30), stretch), slips)
  verdict = Verdict(sing(example, phrase))
  for part in Part.all {
    expect verdict.points(part) == plain_points(verdict, part)

    // The example has a cue wherever its level changes.
    Ribbon { answers: given, missed, .. } = verdict.ribbons.of(part)
    expect (given.map(answer => answer.asked.tick) + missed).sorted() == changes(example, part)

    // No move answers two cues.
    expect Set.of(given.map(answer => (answer.asked.gesture, answer.tick))).size == given.size
  }
}

test "a key that's still down when the take is ended counts to the last tick" {
  laugh = Card.laugh.example(:natural)
  stuck = Slip { part: :pitch, level: 1, from: 247, ticks: 31 }
  verdict = Verdict(sing(laugh, with_slips(imitate(laugh, trio(_ => -3), stretch: 178), [stuck])))
  expect verdict.points(:pitch) == 85
}

test "a key that's never let go has missed its last cue, and isn't late for it" {
  verdict = Verdict(sing(sigh, imitate(sigh + List.filled(1000, sigh[131]))))
  expect verdict.ribbons.breath.answers.map(answer => answer.late_ms) == [0, 0, 0]
  expect verdict.ribbons.breath.missed == [132]
}

test "a player who swaps two keys, but moves with the others, didn't lead" {
  swapped: List<Pose> = sigh.map(pose => Trio { ..pose, mouth: 3 - pose.mouth })
  verdict = Verdict(sing(sigh, imitate(swapped)))
  expect verdict.timing(:mouth) == :unanswered
  expect verdict.ribbons.mouth.missed == [0, 72, 132]
}

test "a player who sings their notes backward is on time for the middle one, and misses the rest" {
  backward: List<Pose> = sigh.map(pose => Trio { ..pose, breath: 4 - pose.breath })
  verdict = Verdict(sing(sigh, imitate(backward)))
  expect verdict.ribbons.breath.answers.map(answer => answer.late_ms) == [0]
  expect verdict.ribbons.breath.missed == [0, 72, 132]
}

test "a player who's far ahead on a key that comes twice is early by as much at every cue" {
  oops = Card.oops.example(:natural)
  verdict = Verdict(sing(oops, imitate(oops, Trio { ..on_time, mouth: -23 })))
  expect verdict.ribbons.mouth.answers.map(answer => answer.late_ms) == List.filled(5, -460)
}

test "the right keys in the right order each answer their own cue, however they're timed" (
  delays: [u8; 8],
) {
  for card in Card.all {
    example = card.example(:natural)
    for part in Part.all {
      var sung = List<Pose>(), moved_at = List<Int>()
      for tick, pose in example + [still] {
        if pose.of(part) != level_at(example, part, tick - 1) {
          sung += List.filled(delays[moved_at.size], sung.last() else still)
          moved_at.push(sung.size)
        }

        sung.push(pose)
      }

      given = answers(cues(example, sung, part), as_counted)
      expect given.map(answer => answer.tick) == moved_at
    }
  }
}

test "a faithful copy of any card earns full marks, at any pace and from any start" (
  card: Card,
  tempo: Tempo,
  stretch: Stretch,
  late: u8,
) {
  set_time_limit(120s)
  example = card.example(tempo)
  start = Int(late) % (30 + example.size + 20) - 30
  verdict = Verdict(sing(example, imitate(example, trio(_ => start), stretch)))
  expect verdict.total() == 300
  for part in Part.all {
    Ribbon { answers: given, missed, .. } = verdict.ribbons.of(part)
    expect missed.is_empty() and given.all(answer => answer.is_on_time())
  }
}

test "the page meets every cue on the tick, whatever the people beside it do" (
  card: Card,
  tempo: Tempo,
  others: Cast,
  seat: Part,
  slips: List<Slip>,
  stretch: Stretch,
  late: u8,
) {
  example = card.example(tempo)
  cast = trio(part => if part == seat { Player.page } else { others.of(part) })
  phrase = with_slips(imitate(example, trio(_ => Int(late) - 30), stretch), slips)
  Ribbon { answers: given, missed, .. } = Verdict(sing(example, phrase, cast)).ribbons.of(seat)
  expect missed.is_empty() and given.all(answer => answer.late_ms == 0)
}

// All three move together. Each beat lasts from a tenth as long as it should to twice as long, and
// then they lift every key for a gap that's too short to end the take.
fn sing_as_one(example: Phrase, lengths: [u8], gaps: [u8]) -> Take {
  percents = lengths.map(length => 10 + Int(length) % 191)
  sing(
    example,
    List.filled(run_up, still) + in_rhythm(example, percents, gaps.map(gap => Int(gap) % 40)),
  )
}

test "three people who move as one are on time, in any rhythm" (
  card: Card,
  tempo: Tempo,
  lengths: [u8; 6],
) {
  verdict = Verdict(sing_as_one(card.example(tempo), lengths, [0; 6]))
  expect Part.all.all(part => verdict.timing(part) == :on_time)
}

test "three people who move as one and answer every cue are on time, whatever gaps they leave" (
  lengths: [u8; 6],
  gaps: [u8; 6],
) {
  set_time_limit(120s)
  for card in Card.all {
    verdict = Verdict(sing_as_one(card.example(:natural), lengths, gaps))
    if Part.all.all(part => verdict.ribbons.of(part).missed.is_empty()) {
      expect Part.all.all(part => verdict.timing(part) == :on_time)
    }
  }
}

// Whether everyone did at `tick` of the take what the card asks of them at `moment`.
fn all_moved(attempt: Take, moment: Int, tick: Int) -> Bool {
  Part.all.all(part => {
    (from, to) =
      (level_at(attempt.example, part, moment - 1), level_at(attempt.example, part, moment))
    (before, after) = (level_at(attempt.sung, part, tick - 1), level_at(attempt.sung, part, tick))
    from == to or (before != after and if to == 0 { before == from } else { after == to })
  })
}

fn plain_as_one(verdict: Verdict) -> Bool {
  given = Part.all.flat_map(part => verdict.ribbons.of(part).answers)
  joined = given.filter(answer => all_moved(verdict.attempt, answer.asked.tick, answer.tick))
  Part.all.all(part => verdict.ribbons.of(part).missed.is_empty())
    and given.all(answer => joined.any(other => other.asked.tick == answer.asked.tick))
}

// The README's rule for who led and who lagged, which goes through the card a tick at a time.
fn plain_timing(verdict: Verdict, part: Part) -> Timing {
  if verdict.people().size == 3 and plain_as_one(verdict) { return :on_time }
  var from_others = List<Int>(), from_card = List<Int>()
  for tick in 0..=verdict.attempt.example.size {
    late = Part.all.map(
      seat => verdict.ribbons.of(seat).answers
        .first_where(answer => answer.asked.tick == tick)?.late_ms
    )
    own = late[Int(part)] else continue
    from_card.push(own)
    if verdict.people().size == 3 and late.count(ms => ms is not none) > 1 {
      from_others.push(own - late.map(ms => ms else 0).sorted()[1])
    }
  }

  counted = if from_others.is_empty() { from_card } else { from_others }
  if counted.is_empty() { return :unanswered }
  mean = counted.sum() / counted.size
  if mean.abs() > 60 {
    return if mean < 0 { :led(-mean) } else { :lagged(mean) }
  }

  if counted.sum(ms => ms.abs()) / counted.size > 60 { :uneven } else { :on_time }
}

test "any take gets the plain rule's leaders and laggards" (
  card: Card,
  page_seat: Part?,
  slips: List<Slip>,
  stretch: Stretch,
  late: Trio<u8>,
) {
  set_time_limit(120s)
  example = card.example(:natural)
  cast = trio(part => if part == page_seat { Player.page } else { Player.person })
  phrase = imitate(example, trio(part => Int(late.of(part) % 40) - 10), stretch)
  verdict = Verdict(sing(example, with_slips(phrase, slips), cast))
  for part in Part.all { expect verdict.timing(part) == plain_timing(verdict, part) }
}

test "a slip is measured from the middle lateness, where a part with no cue counts as 0" {
  question = Card.question.example(:natural)
  held_on = question + List.filled(30, question[99])
  verdict = Verdict(sing(question, imitate(held_on, Trio { ..on_time, mouth: 10 })))
  expect Part.all.map(part => verdict.slips(part))
    == [[0, 0, 0], [0, 0, -200, 0], [200, 200, 0, 200]]
}

test "a false start that all three share doesn't excuse one who then comes in late" {
  var phrase = imitate(sigh)
  for tick in 0..5 { phrase[tick] = sigh[0] }
  for tick in 30..45 { phrase[tick].mouth = 0 }
  verdict = Verdict(sing(sigh, phrase))
  expect Part.all.map(part => verdict.timing(part)) == [:on_time, :on_time, :lagged(100)]
}

// Two people copy `example` from `start` at one pace. The third has a start and a pace of their
// own.
fn two_against_one(
  example: Phrase,
  odd_one: Part,
  start: Int,
  stretch: Int,
  odd_start: Int,
  odd_stretch: Int,
) -> Phrase {
  var phrase = imitate(example, trio(_ => start), stretch)
  for tick, pose in imitate(example, trio(_ => odd_start), odd_stretch) {
    phrase[tick].of(odd_one) = pose.of(odd_one)
  }

  phrase
}

fn is_blameless(verdict: Verdict, part: Part) -> Bool {
  verdict.points(part) == 100 and verdict.timing(part) == :on_time
}

test "two who copy any card at its pace get 100 and are on time, whatever the third does" (
  card: Card?,
  sketch: Sketch,
  tempo: Tempo,
  late: u8?,
  odd_late: u8,
  odd_stretch: Stretch?,
  slips: List<Slip>,
) {
  set_time_limit(120s)
  cards: List<Phrase> = if card is some(known) {
    [known.example(:natural)]
  } else {
    drawn_cards(sketch)
  }

  for example in cards.map(phrase => tempo.apply(phrase)) {
    start = Int(late else 0) % 50
    odd_start = start + (Int(odd_late) + 45) % 60 - 30
    for odd_one in Part.all {
      phrase = two_against_one(example, odd_one, start, 100, odd_start, odd_stretch else 100)
      own_slips = slips.map(slip => Slip { ..slip, part: odd_one })
      verdict = Verdict(sing(example, with_slips(phrase, own_slips)))
      expect verdict.alignment == Alignment { start: run_up + start, stretch: 100 }
      expect Part.all.all(part => part == odd_one or is_blameless(verdict, part))
    }
  }
}

test "two who share another pace are on time, though the third is 300 ms behind" {
  set_time_limit(120s)
  for seed in 0..30 {
    (example, odd_one) = (drawn_cards(Sketch { seed: u64(seed) })[0], Part.all[seed % 3])
    stretch = 55 + 5 * seed
    verdict = Verdict(sing(example, two_against_one(example, odd_one, 10, stretch, 25, stretch)))
    expect Part.all.all(part => part == odd_one or verdict.timing(part) == :on_time)
  }
}

test "two who agree only as closely as people do still outvote the third" {
  relay: List<Held> = [
    (:breath, 1, 0, 1000), (:pitch, 2, 2000, 3500), (:mouth, 3, 0, 1000), (:mouth, 2, 1000, 3500),
  ]
  sung: List<Held> = [
    (:breath, 1, 300, 1300), (:pitch, 2, 1960, 3520), (:mouth, 3, 20, 960), (:mouth, 2, 960, 3480),
  ]
  verdict = Verdict(sing(phrase_of(relay), imitate(phrase_of(sung))))
  expect is_blameless(verdict, :pitch) and is_blameless(verdict, :mouth)
  expect verdict.timing(:breath) is :lagged(_)
}

// The take is exact, but for another key in place of this note. It goes down `late` ticks late.
fn expect_only_missed(example: Phrase, part: Part, note: Note, step: Step, late: Int, cast: Cast) {
  var phrase = imitate(example)
  for tick in note.from..note.to { phrase[run_up + tick].of(part) = 0 }
  for tick in note.from + late..note.to { phrase[run_up + tick].of(part) = step }
  verdict = Verdict(sing(example, phrase, cast))
  expect verdict.points(part) < 100 and verdict.ribbons.of(part).missed.has(note.from)
  expect Part.all.all(seat => verdict.timing(seat) is :on_time | :unanswered)
}

test "any one wrong key on the nine costs points and is missed, and nobody led or lagged" {
  example = Card.all[each(0..9)].example(:natural)
  for part in Part.all {
    for note in notes(example, part) {
      for step in steps.filter(other => other != note.step) {
        expect_only_missed(example, part, note, step, 0, three_people)
      }
    }
  }
}

test "a wrong key within 60 ms is only missed on any card, beside the page or not" (
  sketch: Sketch,
  part: Part,
  others: Cast,
  index: u8,
  late: u8,
) {
  set_time_limit(120s)
  for example in drawn_cards(sketch) {
    cast = trio(seat => if seat == part { Player.person } else { others.of(seat) })
    asked = notes(example, part)
    note = asked[Int(index) % asked.size]
    for step in steps.filter(other => other != note.step) {
      expect_only_missed(example, part, note, step, (Int(late) + 3) % 7 - 3, cast)
    }
  }
}

// Two are exact on the sigh, and Breath plays these keys.
fn sigh_with_breath(keys: [Held]) -> Verdict {
  var sung = sigh.map(pose => Trio { ..pose, breath: 0 })
  for tick, pose in phrase_of(keys) { sung[tick].breath = pose.breath }
  Verdict(sing(sigh, imitate(sung)))
}

test "a key is in place of an unplayed note if it's within 120 ms, and else it's early for its own" {
  expect sigh_with_breath([(:breath, 2, 120, 1440), (:breath, 1, 1440, 2640)]).timing(:breath)
    == :on_time
  expect sigh_with_breath([(:breath, 2, 140, 1440), (:breath, 1, 1440, 2640)]).timing(:breath)
    == :led(193)
}

test "someone who's a key too low for two notes didn't lead with either" {
  verdict = sigh_with_breath([(:breath, 2, 0, 720), (:breath, 1, 720, 2640)])
  expect verdict.timing(:breath) == :on_time and verdict.ribbons.breath.missed == [0, 36, 72]
}

test "nor did someone lag who plays their first key in place of their second" {
  verdict = sigh_with_breath([(:breath, 3, 720, 1440), (:breath, 1, 1440, 2640)])
  expect verdict.timing(:breath) == :on_time and verdict.ribbons.breath.missed == [0, 36]
}
