import ./pictures { ground_of }

fn drawn(picture: Str) -> Set<Square> { Set.of(ground_of(picture).map(spot => spot.square)) }

fn reached(picture: Str) -> Set<Square> {
  Set.of(patch_around(Square { x: 0, y: 0 }, drawn(picture)).squares)
}

expect reached("#") == drawn("#")
expect reached("#. .#") == drawn("#")
expect reached("#.# #.#") == drawn("# #")
expect reached("### #.# ###") == drawn("### #.# ###")
expect reached("#.### #.#.# #...# #####") == drawn("#.### #.#.# #...# #####")

test "an area lists its squares" {
  expect Set.of(Area { x: 1, y: 1, width: 3, height: 2 }.squares()) == drawn(".... .### .###")
}

test "the largest site is one patch, and its edges don't wrap around" {
  site = Area { x: 0, y: 0, width: max_side, height: max_side }.squares()
  expect patch_around(site[0], Set.of(site)).squares.size == max_side * max_side

  edges = site.filter(square => square.x == 0 or square.x == max_side - 1)
  expect patch_around(site[0], Set.of(edges)).squares.size == max_side
}

expect bounds(drawn(". .#").keys()) == Area { x: 1, y: 1 }
expect bounds(drawn(". ..# .### ..# ..#").keys()) == Area { x: 1, y: 1, width: 3, height: 4 }
