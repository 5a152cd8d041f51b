// A helper for tests that draw some ground.
import ./grid { Square }
import ./strips { Spot }

// Spaces separate the rows. A digit is a square and its minutes, a # is a square with none, and a
// dot is a gap.
pub fn ground_of(picture: Str) -> List<Spot> {
  var ground = List<Spot>()
  for y, line in picture.words().list() {
    for x, mark in line.bytes {
      if mark == '.' { continue }
      minutes = if mark == '#' {
        0
      } else {
        mark.to_digit(10) else panic("a mark is a digit, a # or a dot")
      }

      ground.push(Spot { square: Square { x, y }, minutes })
    }
  }

  ground
}
