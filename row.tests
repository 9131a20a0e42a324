fn shapes(sides: [(Pixels, Pixels)]) -> List<Picture> {
  sides.map(((width, height)) => Picture { width, height })
}

test "pictures that fit exactly aren't distorted at all" {
  expect full_row(shapes([(1, 1), (1, 1), (3, 2)]), 700)
    == Row { height: 200, widths: [200, 200, 300] }
}

test "the height is the exact one, rounded" {
  expect full_row(shapes([(3, 2), (3, 2), (3, 2)]), 1000)
    == Row { height: 222, widths: [333, 334, 333] }
  expect full_row(shapes([(10, 1)]), 1006) == Row { height: 101, widths: [1006] }
}

test "the height is rounded the other way if that's what keeps the proportions" {
  // The exact height is 103.4, but at 103 a width of 59 would be 1.06 too wide.
  row = full_row(List.filled(6, Picture { width: 9, height: 16 }), 349)
  expect row == Row { height: 104, widths: [58, 58, 59, 58, 58, 58] }
}

test "slivers get a pixel each, and the row is lowered to pay for them" {
  pictures = List.filled(50, Picture { width: 1, height: 1_000_000 }) + shapes([(1, 1)])
  row = full_row(pictures, 100)
  expect row.height == 51 and row.widths == List.filled(50, 1) + [50]
}

test "the most extreme proportions still fill the row" {
  expect full_row(shapes([(max_pixels, 1)]), 100) == Row { height: 1, widths: [100] }
  expect full_row(shapes([(1, max_pixels)]), max_pixels).widths == [max_pixels]
}

test "a last row is left at the target, however little it lacks" {
  expect last_row(shapes([(3, 2), (2, 3)]), 435, 200) == Row { height: 200, widths: [300, 133] }
  expect last_row(shapes([(10, 1)]), 1001, 100) == Row { height: 100, widths: [1000] }
}

test "a last row that fits exactly is full, though each width rounds down" {
  expect last_row(shapes([(1, 6), (1, 6), (1, 6)]), 100, 200)
    == Row { height: 200, widths: [33, 34, 33] }
}

test "a last row that's too wide is shrunk to fit" {
  expect last_row(shapes([(3, 2), (3, 2)]), 540, 200) == Row { height: 180, widths: [270, 270] }
}

type Side = Int where 1 <= it <= 40
type Room = Int where 20 <= it <= 3000

test "no height that would fill the row is nearer the exact one" (
  first: (Side, Side),
  rest: List<(Side, Side)>,
  room: Room,
) {
  pictures = ([first] + rest.first_items(19)).map(((width, height)) => Picture { width, height })
  exact = F64(room) / pictures.sum(picture => F64(picture.width) / F64(picture.height))
  height = full_row(pictures, room).height
  for other in max(1, height - 50)..=height + 50 {
    if can_fill(pictures, room, other) {
      expect (F64(height) - exact).abs() <= (F64(other) - exact).abs() + 1e-6
    }
  }
}
