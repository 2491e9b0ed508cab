fn figure_at(percent: Int) -> Writing { Writing { middle: percent * 100, characters: 8 } }

// Two of these that are a tenth of the ribbon apart need it to be 75 digits wide.
expect least_widths([10, 20, 60].map(figure_at), []) == [0, 75, 15]
expect least_widths([figure_at(10)], [figure_at(20)]) == [75]

// Each is half a digit narrower than its number of characters.
fn overlap(first: Writing, second: Writing, width: Int) -> Bool {
  gap = F64((first.middle - second.middle).abs() * width) / 10_000.0
  gap < (F64(first.characters) - 0.5) / 2.0 + (F64(second.characters) - 0.5) / 2.0
}

test "at any width, a figure is left out just if it would overlap something that's shown" (
  drawn: List<(u8, u8, Bool)>,
  width: u8,
) {
  var figures = List<Writing>(), crosses = List<Writing>()
  for (place, size, is_cross) in drawn {
    writing = Writing { middle: Int(place) * 39, characters: 3 + size % 8 }
    if is_cross { crosses.push(writing) } else { figures.push(writing) }
  }

  least = least_widths(figures, crosses)
  for i, figure in figures {
    var is_blocked = crosses.any(cross => overlap(figure, cross, width))
    for j, other in figures {
      if j != i and least[j] <= width and overlap(figure, other, width) { is_blocked = true }
    }

    expect (least[i] > width) == is_blocked
  }
}
