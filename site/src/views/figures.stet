// Which figures under a ribbon there's room for. Each is given the least width of ribbon at which
// it may be shown, and the style sheet does the rest, so nothing is measured when a phone is
// turned.

// Something that's written under a ribbon. `middle` is in hundredths of a percent of its width.
pub data Writing { middle: Int, characters: Size }

// How many digits wide a ribbon has to be for these two to stand clear of each other. A space or a
// letter is narrower than a digit, and that leaves a gap between them.
fn width_for(first: Writing, second: Writing) -> Int {
  apart = max(1, (first.middle - second.middle).abs())
  ((first.characters + second.characters - 1) * 5000).ceil_div(apart)
}

// The figure that needs the least room is placed first, and the rest have to clear it. So a figure
// is only ever left out for the sake of something that's shown. Crosses always are.
pub fn least_widths(figures: [Writing], crosses: [Writing]) -> List<Int> {
  claim result.size == figures.size

  // No ribbon shows two figures, or a figure and a cross, unless it's wide enough for both.
  claim every i, first in figures {
    every j, second in figures {
      i == j or max(result[i], result[j]) >= width_for(first, second)
    }
  }

  claim every i, figure in figures { crosses.all(cross => result[i] >= width_for(figure, cross)) }

  var widths = figures.map(figure => crosses.map(cross => width_for(figure, cross)).max() else 0)
  var waiting = List.filled_by(figures.size, i => i)
  while waiting.min_by(i => widths[i]) is some(placed) {
    invariant every i, first in figures {
      every j, second in figures {
        i == j
          or (waiting.has(i) and waiting.has(j))
          or max(widths[i], widths[j]) >= width_for(first, second)
      }
    }

    spec before = widths
    waiting.retain(i => i != placed)
    for done, i in waiting {
      invariant widths.size == before.size and (every j, width in widths { width >= before[j] })
      invariant every j in waiting[..done] { widths[j] >= width_for(figures[j], figures[placed]) }

      widths[i] = max(widths[i], width_for(figures[i], figures[placed]))
    }
  }

  widths
}
