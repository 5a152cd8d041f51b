// Divides the ground of some old zones among new ones, or says why that can't be done.
import ./grid { Area, Patch, Square }

// A new zone is drawn as some areas, or it takes all that the others leave.
pub type Outline = areas(List<Area>) | rest

// A zone is named by its position among the outlines.
pub type Flaw =
  | outside(Square)
  | drawn_twice(Square)
  | left_out(Square)
  | empty(Int)
  | in_pieces(Int, Square)  // The square is cut off from the zone's first one.

pub spec fn times_covered(areas: [Area], square: Square) -> Int {
  areas.count(area => area.covers(square))
}

pub spec fn Outline.times_drawn(self, square: Square) -> Int {
  claim result >= 0

  if self is :areas(areas) { times_covered(areas, square) } else { 0 }
}

// How many areas have the square, in all of the outlines.
pub spec fn times_drawn(outlines: [Outline], square: Square) -> Int {
  outlines.sum(outline => outline.times_drawn(square))
}

// Whether the manager drew the square in this zone. If two zones ask for the rest, the first has
// it.
pub spec fn is_drawn_in(
  zone: Int,
  square: Square,
  ground: Set<Square>,
  outlines: [Outline],
) -> Bool {
  if outlines.find_where(outline => outline is :rest) == some(zone) {
    ground.has(square) and times_drawn(outlines, square) == 0
  } else {
    outlines.get(zone) is some(outline) and outline.times_drawn(square) > 0
  }
}

// Whether the drawing really has this flaw.
pub spec fn has_flaw(flaw: Flaw, ground: Set<Square>, outlines: [Outline]) -> Bool {
  match flaw {
    :outside(square) => times_drawn(outlines, square) > 0 and not ground.has(square)
    :drawn_twice(square) => times_drawn(outlines, square) > 1
    :left_out(square) => ground.has(square)
      and times_drawn(outlines, square) == 0
      and not outlines.any(outline => outline is :rest)
    :empty(zone) => 0 <= zone < outlines.size
      and every square: Square { not is_drawn_in(zone, square, ground, outlines) }
    :in_pieces(zone, square) => is_drawn_in(zone, square, ground, outlines)
      and every patch: Patch { not is_shaped_as(patch, zone, ground, outlines) }
  }
}

pub spec fn is_shaped_as(
  patch: Patch,
  zone: Int,
  ground: Set<Square>,
  outlines: [Outline],
) -> Bool {
  every square: Square {
    patch.squares.has(square) == is_drawn_in(zone, square, ground, outlines)
  }
}

pub fn divide(ground: Set<Square>, outlines: [Outline]) -> List<Patch> {
  claim never panics
  claim terminates

  // It only refuses a drawing for a flaw that's really there.
  claim if fails flaw { has_flaw(flaw, ground, outlines) }

  claim if succeeds { result.size == outlines.size }

  // Each new zone comes out just as it was drawn, and no two areas overlap.
  claim if succeeds {
    every zone, patch in result { is_shaped_as(patch, zone, ground, outlines) }
  }

  claim if succeeds {
    every square: Square { times_drawn(outlines, square) <= 1 }
  }

  // Each square of the ground is in exactly one new zone, and no other square is in any.
  claim if succeeds {
    every square: Square {
      result.count(patch => patch.squares.has(square)) == if ground.has(square) { 1 } else { 0 }
    }
  }

  by_zone = squares_by_zone(ground, outlines)
  var patches = List<Patch>()
  for zone, drawn in by_zone {
    invariant patches.size == zone
    invariant every earlier, patch in patches {
      every square: Square { patch.squares.has(square) == by_zone[earlier].has(square) }
    }

    patches.push(as_patch(zone, drawn))
  }

  patches
}

// A redraw is accepted if its areas are on the ground and don't overlap, each square of the ground
// is in a zone, and each zone has the shape of some patch.
pub proof fn sound_redraw_is_accepted(ground: Set<Square>, outlines: [Outline], patches: [Patch]) {
  require every square: Square {
    times_drawn(outlines, square) <= if ground.has(square) { 1 } else { 0 }
  }

  require every square in ground {
    any zone in 0..outlines.size { is_drawn_in(zone, square, ground, outlines) }
  }

  require patches.size == outlines.size
  require every zone, patch in patches { is_shaped_as(patch, zone, ground, outlines) }

  claim divide(ground, outlines) succeeds

  // No zone is empty, since a patch has a square.
  prove every zone, patch in patches { is_drawn_in(zone, patch.squares[0], ground, outlines) }

  // So the drawing has no flaw to be refused for.
  prove every flaw: Flaw { not has_flaw(flaw, ground, outlines) } by { cases flaw }
}

fn squares_by_zone(ground: Set<Square>, outlines: [Outline]) -> List<Set<Square>> {
  claim if fails flaw { has_flaw(flaw, ground, outlines) }
  claim if succeeds { result.size == outlines.size }
  claim if succeeds {
    every square: Square {
      result.count(drawn => drawn.has(square)) == if ground.has(square) { 1 } else { 0 }
    }
  }

  claim if succeeds {
    every zone, drawn in result {
      every square: Square {
        drawn.has(square) == is_drawn_in(zone, square, ground, outlines)
      }
    }
  }

  claim if succeeds {
    every square: Square { times_drawn(outlines, square) <= 1 }
  }

  var free = copy ground, by_zone = List<Set<Square>>()
  for at, outline in outlines {
    invariant by_zone.size == at
    invariant every zone, drawn in by_zone {
      every square: Square {
        drawn.has(square) == (outlines[zone].times_drawn(square) > 0)
      }
    }

    invariant every square: Square {
      times_drawn(outlines[..at], square)
        == if ground.has(square) and not free.has(square) { 1 } else { 0 }
    }

    invariant every square: Square {
      if free.has(square) { ground.has(square) }
    }

    invariant every square: Square {
      by_zone.count(drawn => drawn.has(square))
        == if ground.has(square) and not free.has(square) { 1 } else { 0 }
    }

    by_zone.push(match outline {
      :areas(areas) => take_areas(edit free, ground, areas)
      :rest => Set<Square>()
    })
  }

  if free.is_empty() { return by_zone }

  // If two zones ask for the rest, the second is left empty.
  taker = outlines.find_where(outline => outline is :rest) else fail Flaw.left_out(free.key_at(0))
  by_zone[taker].add_all(free)
  by_zone
}

// This stops at the first square that isn't free, so the ground's size limits its work, however
// many large areas it's sent.
fn take_areas(edit free: Set<Square>, ground: Set<Square>, areas: [Area]) -> Set<Square> {
  claim if fails flaw {
    match flaw {
      :outside(square) => times_covered(areas, square) > 0 and not ground.has(square)
      :drawn_twice(square) => ground.has(square)
        and times_covered(areas, square) > if (old free).has(square) { 1 } else { 0 }
      else => false
    }
  }

  claim if succeeds {
    every square: Square {
      (old free).has(square) == (free.has(square) or result.has(square))
        and not (free.has(square) and result.has(square))
    }
  }

  claim if succeeds {
    every square: Square {
      times_covered(areas, square) == if result.has(square) { 1 } else { 0 }
    }
  }

  var taken = Set<Square>()
  for at, area in areas {
    invariant every square: Square {
      times_covered(areas[..at], square) == if taken.has(square) { 1 } else { 0 }
    }

    squares = area.squares()
    for done, square in squares {
      invariant every other: Square {
        times_covered(areas[..at], other) + (if squares[..done].has(other) { 1 } else { 0 })
          == if taken.has(other) { 1 } else { 0 }
      }

      prove not squares[..done].has(square)
      prove every other: Square {
        squares[..done + 1].has(other) == (squares[..done].has(other) or other == square)
      }

      if not ground.has(square) { fail Flaw.outside(square) }
      if not free.swap_remove(square) { fail Flaw.drawn_twice(square) }
      taken.add(square)
    }
  }

  taken
}

fn as_patch(zone: Int, drawn: Set<Square>) -> Patch {
  claim if fails flaw {
    match flaw {
      :empty(named) => named == zone and drawn.is_empty()
      :in_pieces(named, square) => named == zone and drawn.has(square) and every patch: Patch {
        any other: Square { patch.squares.has(other) != drawn.has(other) }
      }
      else => false
    }
  }

  claim if succeeds {
    every square: Square { result.squares.has(square) == drawn.has(square) }
  }

  if drawn.is_empty() { fail Flaw.empty(zone) }
  patch = grid.patch_around(drawn.key_at(0), drawn)
  reached = Set.of(patch.squares)
  for square in drawn {
    if not reached.has(square) {
      prove every whole: Patch {
        if every other: Square { whole.squares.has(other) == drawn.has(other) } { false }
      } by {
        grid.patch_is_on_one_side(whole, drawn.keys(), patch.squares)
      }

      fail Flaw.in_pieces(zone, square)
    }
  }

  patch
}
