// Where things go on the sheet. It's worked out in whole numbers, so that rounding can't reorder
// anything, and given to the views as a percentage of a ribbon's width or height.
import ../rules/alignment { Alignment, never_runs_backward }
import ../rules/allowances { run_up }
import ../rules/parts { Part, Pose, Step }
import ../rules/phrase { Note, notes, sounding }

// The slide into place has this many steps.
const slide_steps = 1000

// A place is a time on the example's clock. A tick has this many, so that every step is exact.
const places_per_tick = 100 * slide_steps

// This much room is left after the last note.
const margin = 14 * places_per_tick

// A distance across the sheet is in hundredths of a percent.
const sheet_width = 10_000
const widest_bend = 120

type Slide = Int where 0 <= it <= slide_steps

// `first` and `last` are the places at the sheet's edges.
pub type Timeline { first: Int, last: Int, alignment: Alignment, slide: Slide }
  claim @first < @last

// `lining` runs from 0, where a take is drawn as it was sung, to 1, where it's drawn by
// `alignment`. The sheet has room for `length` ticks after the count, and grows to hold all that
// was sung.
pub fn Timeline.new(length: Size, sung: [Pose], alignment: Alignment, lining: F64) -> Timeline {
  claim result.alignment == alignment
  claim if lining == 0.0 { result.slide == 0 }
  claim if lining == 1.0 { result.slide == slide_steps }

  eased = lining * lining * (3.0 - 2.0 * lining)
  var timeline = Timeline {
    first: -run_up * places_per_tick,
    last: length * places_per_tick + margin,
    alignment,
    slide: (eased * F64(slide_steps)).to_int_clamped(0, slide_steps),
  }

  if sounding(sung) is some(span) {
    timeline.first = min(timeline.first, timeline.place(span.from))
    timeline.last = max(timeline.last, timeline.place(span.to) + margin)
  }

  timeline
}

fn Timeline.place(self, tick: Int) -> Int {
  // The slide starts from where the take was sung, and ends where it was judged.
  claim if @slide == 0 { result == (tick - run_up) * places_per_tick }
  claim if @slide == slide_steps { result * 100 == @alignment.place(tick) * places_per_tick }

  as_sung = (tick - run_up) * 100
  as_sung * (slide_steps - @slide) + @alignment.place(tick) * @slide
}

fn Timeline.across(self, place: Int) -> Int {
  span = @last - @first
  (sheet_width * (place - @first) + span / 2).floor_div(span)
}

fn Timeline.take_across(self, tick: Int) -> Int { @across(@place(tick)) }

// What was sung later is never drawn further left, at any step of the slide.
pub proof fn is_never_drawn_backward(timeline: Timeline, earlier: Int, later: Int) {
  require earlier <= later
  claim timeline.take_across(earlier) <= timeline.take_across(later)

  if earlier < later {
    // Each step of the slide is a blend of two orders that agree.
    never_runs_backward(timeline.alignment, earlier, later)
    prove timeline.place(earlier) <= timeline.place(later)
    scaling_keeps_order(timeline, timeline.place(earlier), timeline.place(later))
  }
}

proof fn scaling_keeps_order(timeline: Timeline, low: Int, high: Int) {
  require low <= high
  claim timeline.across(low) <= timeline.across(high)
}

fn percent(across: Int) -> F64 { F64(across) / 100.0 }

pub fn Timeline.example_x(self, tick: F64) -> F64 {
  percent(@across((tick * F64(places_per_tick)).to_int_clamped()))
}

pub fn Timeline.take_x(self, tick: Int) -> F64 { percent(@take_across(tick)) }

// The middle of a key's lane. The third key's is on top.
pub fn lane_y(step: Step) -> Int { 116 - 33 * step }

// The ink for one note. Its first and last `bend` may be used to curve to a note that it touches.
data Stroke { note: Note, left: Int, right: Int, bend: Int }

fn Timeline.strokes(self, sung: [Pose], part: Part) -> List<Stroke> {
  claim result.map(stroke => stroke.note) == notes(sung, part)
  claim every stroke in result {
    stroke.left == @take_across(stroke.note.from) and stroke.right == @take_across(stroke.note.to)
  }

  // A ribbon never doubles back, within a note or between two.
  claim every stroke in result {
    stroke.left <= stroke.left + stroke.bend <= stroke.right - stroke.bend <= stroke.right
  }

  claim every i in 1..result.size { result[i - 1].right <= result[i].left }

  var strokes = List<Stroke>()
  for note in notes(sung, part) {
    (left, right) = (@take_across(note.from), @take_across(note.to))
    proof is_never_drawn_backward(self, note.from, note.to)
    if strokes.last() is some(before) {
      proof is_never_drawn_backward(self, before.note.to, note.from)
    }

    strokes.push(Stroke { note, left, right, bend: min(widest_bend, (right - left) / 2) })
  }

  strokes
}

// The SVG path of a part's ribbon. It curves between notes that touch, and breaks at a rest.
pub fn Timeline.path(self, sung: [Pose], part: Part) -> Text {
  strokes = @strokes(sung, part)
  var pieces = List<Text>()
  for i, stroke in strokes {
    (x, y) = (percent(stroke.left), lane_y(stroke.note.step))
    if strokes.get(i - 1) is some(before) and before.note.to == stroke.note.from {
      settled_x = percent(stroke.left + stroke.bend)
      pieces.push("C {x} {lane_y(before.note.step)} {x} {y} {settled_x} {y}")
    } else {
      pieces.push("M {x} {y}")
    }

    is_joined = strokes.get(i + 1)?.note.from == stroke.note.to
    pieces.push("H {percent(if is_joined { stroke.right - stroke.bend } else { stroke.right })}")
  }

  pieces.join(" ")
}
