// Tries three galleries of a million pictures as a user of the package would: ordinary photos, a
// matched last row, and a tie that runs from top to bottom.

import justified { Options, Picture }
import random
import ./support/checks { check }

const shapes: List<(Int, Int)> = [(3, 2), (3, 2), (4, 3), (16, 9), (1, 1), (2, 3), (3, 4), (9, 16)]

fn random_picture(edit rng: random.Rng) -> Picture {
  (width, height) = if rng.chance(0.02) { (4, 1) } else { shapes[rng.below(shapes.size)] }
  Picture { width, height, is_featured: rng.chance(0.02), keep_with_next: rng.chance(0.05) }
}

fn main() {
  check_ordinary_photos()
  check_matched_last_row()
  check_long_tie()
}

// Checks what a viewer would see.
fn check_ordinary_photos() {
  var rng = random.new(1)
  pictures = List.filled_by(1_000_000, _ => random_picture(edit rng))
  options = Options { width: 1600, row_height: 200, gap: 8 }
  began = Clock.monotonic()
  gallery = justified.layout(pictures, options)
  Console.print("{pictures.size} pictures took {Clock.monotonic() - began}")

  var start = 0, rows = 0, near_target = 0
  for row in gallery.rectangles.chunks_by(rectangle => rectangle.y) {
    end = start + row.size
    is_featured = pictures[start..end].any(picture => picture.is_featured)
    target = if is_featured { 300 } else { 200 }
    width = row.sum(rectangle => rectangle.width) + (row.size - 1) * options.gap
    is_short = end == pictures.size and gallery.is_last_row_short
    check(width == options.width or is_short, "a full row is the container's width")
    check(end == pictures.size or not pictures[end - 1].keep_with_next, "pairs share a row")
    check(target / 2 < row[0].height < target * 2, "no row is far from its target")

    rows += 1
    if (row[0].height - target).abs() * 10 <= target { near_target += 1 }
    start = end
  }

  Console.print("{near_target} of {rows} rows are within a tenth of their target")
  check(start == pictures.size, "every picture is placed")
  check(near_target * 10 >= rows * 9, "nine rows in ten are within a tenth of their target")
}

fn check_matched_last_row() {
  // These go three to a row, with one left over.
  squares = List.filled(1_000_000, Picture { width: 1, height: 1 })
  matched = justified.layout(squares, Options {
    width: 650,
    row_height: 200,
    gap: 10,
    match_last_row: true,
  })

  check(matched.is_last_row_short, "a matched last row is still short")
  check(matched.rectangles.all(place => place.height == 210), "the last row matches the rest")
}

fn check_long_tie() {
  // These go four to a row, and one row needs five. It strays the same wherever it goes.
  portrait = Picture { width: 2, height: 3 }
  repeated = [portrait, Picture { width: 3, height: 2 }, portrait, Picture { width: 4, height: 3 }]
  pictures = List.filled_by(999_997, at => repeated[at % 4]) + [Picture { width: 64, height: 15 }]
  tied = justified.layout(pictures, Options { width: 1024, row_height: 240 })
  check(tied.rectangles[..999_992].all(place => place.height == 246), "the row of five comes last")
}
