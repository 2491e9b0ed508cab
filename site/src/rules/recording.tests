import ./draft { tidy }
import ./helpers { Held, alone, improvise, in_unison, phrase_of, three_people }
import ./parts { Trio }
import ./phrase { pose_at }

fn record_phrase(phrase: Phrase, earlier: Draft?, cast: Cast) -> Recording {
  var recording = Recording(earlier, cast)
  while not recording.is_over() {
    recording.record_until(recording.sung.size + 1, pose_at(phrase, recording.sung.size))
  }

  recording
}

// The keys' times are from the end of the count.
fn record(keys: List<Held>, earlier: List<Held>? = none, cast: Cast = three_people) -> Recording {
  phrase = phrase_of(keys.map(((part, step, from, to)) => (part, step, from + 600, to + 600)))
  record_phrase(phrase, earlier.map(held => tidy(phrase_of(held))), cast)
}

fn end_ms(recording: Recording) -> Int { recording.sung.size * 20 - 600 }

test "a recording ends 1.2 seconds after its last key, and no sooner than 3 after the count" {
  expect end_ms(record([(:breath, 1, 400, 1900), (:mouth, 1, 540, 1980)])) == 3180
  expect end_ms(record(in_unison(0, 1000))) == 3000 and end_ms(record([])) == 3000
  expect end_ms(record(in_unison(0, 2000) + in_unison(3180, 3500))) == 4700
  expect end_ms(record(in_unison(0, 2000) + in_unison(3200, 3500))) == 3200
}

test "a recording ends 6 seconds after its first key, as if every key were let go" {
  from = each(-600, 1000, 2980)
  stuck = record(in_unison(from, 20_000))
  expect end_ms(stuck) == from + 6000
  expect tidy(stuck.sung).phrase == phrase_of(in_unison(0, 6000))
}

test "a recording waits for an earlier draft, unless its 6 seconds run out first" {
  expect end_ms(record([], earlier: in_unison(0, 5000))) == 5000
  expect end_ms(record(in_unison(-400, 0), earlier: in_unison(0, 6000))) == 5600
}

test "the page's keys count toward the end too" {
  cast: Cast = Trio { ..three_people, mouth: :page }
  expect end_ms(record([], earlier: in_unison(0, 2500), cast: cast)) == 3700
  expect end_ms(record(in_unison(2000, 20_000), earlier: in_unison(0, 2500), cast: cast)) == 6000
}

test "the page sings its part of the draft, and joins in with a person where that has no notes" {
  breath: List<Held> = [(:breath, 1, 0, 600), (:breath, 3, 600, 1400)]
  keys: List<Held> = [(:pitch, 3, 600, 2000), (:breath, 2, 0, 2400), (:mouth, 1, 0, 2400)]
  recording = record(keys, earlier: breath + [(:pitch, 1, 0, 1400)], cast: alone(:pitch))
  expect tidy(recording.sung).phrase
    == phrase_of(breath + [(:pitch, 3, 600, 2000), (:mouth, 2, 600, 2000)])
}

test "an earlier draft that has no notes is like no draft at all" {
  cast: Cast = Trio { ..three_people, mouth: :page }
  keys = each(List<Held>(), in_unison(0, 1000), in_unison(0, 2000))
  expect record(keys, earlier: [], cast: cast).sung == record(keys, cast: cast).sung
}

test "the page alone records a draft just as it was" (poses: List<(Pose, u8)>) {
  earlier = tidy(record_phrase(improvise(poses), none, three_people).sung)
  expect earlier.phrase.size * 20 <= 6000
  expect tidy(record_phrase([], earlier, trio(_ => :page)).sung) == earlier
}
