// A helper for tests that draw some ground.
import ./grid { Square }
import ./strips { Spot }

// Spaces separate the rows. A digit is a square and its minutes, and a dot is a gap.
pub fn ground_of(picture: Str) -> List<Spot> {
  var ground = List<Spot>()
  for y, line in picture.words().list() {
    for x, mark in line.bytes {
      if mark.to_digit(10) is some(minutes) {
        ground.push(Spot { square: Square { x, y }, minutes })
      }
    }
  }

  ground
}
