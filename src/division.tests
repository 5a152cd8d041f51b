fn ground(width: Int, height: Int) -> Set<Square> {
  Set.of(Area { x: 0, y: 0, width, height }.squares())
}

fn block(x: Int, y: Int, width: Int, height: Int) -> Outline {
  :areas([Area { x, y, width, height }])
}

fn sizes(patches: [Patch]) -> List<Int> { patches.map(patch => patch.squares.size) }

expect sizes(divide(ground(3, 2), [block(0, 0, 1, 2), block(1, 0, 2, 2)])) == [2, 4]
expect sizes(divide(ground(3, 3), [:rest, block(1, 1, 1, 1)])) == [8, 1]
expect sizes(divide(ground(3, 3), [:rest])) == [9]

test "each flaw is named" {
  strip = ground(3, 1)
  expect divide(strip, [block(0, 0, 4, 1)]) fails :outside(Square { x: 3, y: 0 })
  expect divide(strip, [block(0, 0, 2, 1), block(1, 0, 2, 1)]) fails :drawn_twice(Square {
    x: 1,
    y: 0,
  })

  expect divide(strip, [block(0, 0, 2, 1)]) fails :left_out(Square { x: 2, y: 0 })
  expect divide(strip, []) fails :left_out(_)
  expect divide(strip, [block(0, 0, 3, 1), :rest]) fails :empty(1)
  expect divide(strip, [:rest, :rest]) fails :empty(1)
  expect divide(strip, [:areas([]), :rest]) fails :empty(0)
  expect divide(strip, [block(1, 0, 1, 1), :rest]) fails :in_pieces(1, _)
}

// Gives each square the least label among its neighbors, until nothing can change.
fn is_one_piece(squares: [Square]) -> Bool {
  var labels = List.filled_by(squares.size, i => i)
  for _ in squares {
    for i, a in squares {
      for j, b in squares {
        if (a.x - b.x).abs() + (a.y - b.y).abs() == 1 { labels[i] = min(labels[i], labels[j]) }
      }
    }
  }

  not squares.is_empty() and labels.all(label => label == 0)
}

test "every split of a 4 by 3 field is accepted just if both parts are in one piece" {
  field = ground(4, 3).keys()
  for mask in 0..1 << 12 {
    chosen = field.filter(at => ((mask >> (at.y * 4 + at.x)) & 1) == 1)
    others = field.filter(at => not chosen.has(at))
    outlines: List<Outline> = [:areas(chosen.map(at => Area { x: at.x, y: at.y })), :rest]
    if is_one_piece(chosen) and is_one_piece(others) {
      parts = divide(Set.of(field), outlines).map(patch => Set.of(patch.squares))
      expect parts == [Set.of(chosen), Set.of(others)]
    } else {
      expect divide(Set.of(field), outlines) fails :empty(_) | :in_pieces(_, _)
    }
  }
}
