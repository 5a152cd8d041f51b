import random
import ./grid { Square }
import ./pictures { ground_of }
import ./plain_share { Place }

// Draws the picture again, with a letter for each crew's part.
fn shared(picture: Str, crews: [Int]) -> Text {
  parts = share(ground_of(picture), crews) else return "refused"
  var lines = picture.words().map(line => copy line.bytes)
  for i, part in parts {
    for square in part.squares { lines[square.y][square.x] = u8('A' + i) }
  }

  lines.map(line => line.utf8_lossy()).join(" ")
}

test shared {
  // Ties go to columns, and then to the lowest.
  "11 11", [0, 0]             => "AB AB"
  "111", [0, 0]               => "ABB"
  "000 000", [0, 0]           => "ABB ABB"
  "91 11", [0, 0]             => "AB AB"
  "11 99", [0, 0]             => "AB AB"
  "19 19", [0, 0]             => "AA BB"

  // The first group is the smaller, and loads aren't rounded, so 3 beats 3.5.
  "111111", [0, 0, 0]         => "AABBCC"
  "2133", [0, 0, 0]           => "AABC"
  "41213", [0, 0, 0, 0]       => "ABCCD"

  // A crew that's busy elsewhere still gets a square.
  "1111", [99, 0]             => "ABBB"
  "1111", [0, 99]             => "AAAB"

  // A cut across the arms would be more even.
  "9.9 1.1 999", [0, 0]       => "A.B A.B ABB"
  "11", [0, 0, 0]             => "refused"
  ".1. 111 .1.", [0, 0, 0, 0] => "refused"
}

fn expect_plain_parts(ground: [Spot], crews: [Int]) {
  places = ground.map(spot => Place { x: spot.square.x, y: spot.square.y, minutes: spot.minutes })
  expected = plain_share.parts_of(places, crews)
    .map(parts => parts.map(part => Set.of(part.map(at => Square { x: at.x, y: at.y }))))
  expect share(ground, crews).map(parts => parts.map(part => Set.of(part.squares))) == expected
}

test "every shape in a 4 by 3 field is shared as the plain rules say" {
  (field, count) = (ground_of("1120 0311 2101"), each(2..=5))
  for mask in 0..1 << 12 {
    ground = field.filter(spot => ((mask >> (spot.square.y * 4 + spot.square.x)) & 1) == 1)
    expect_plain_parts(ground, [0, 1, 0, 3, 0][..count])
  }
}

test "ground with holes is shared among up to 20 crews as the plain rules say" (seed: u64) {
  var rng = random.new(seed)
  corner = if rng.below(8) == 0 { max_side - 7 } else { 0 }
  ground = grid.Area { x: corner, y: corner, width: 7, height: 7 }.squares()
    .filter(_ => rng.below(12) > 0)
    .map(square => Spot { square, minutes: rng.below(4) })
  expect_plain_parts(ground, List.filled_by(2 + rng.below(19), _ => rng.below(5)))
}
