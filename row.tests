import ./helpers { shape, shapes }

test "pictures that fit exactly aren't distorted at all" {
  expect full_row(shapes([(1, 1), (1, 1), (3, 2)]), 700)
    == Row { height: 200, widths: [200, 200, 300] }
}

test "the height is the exact one, rounded" {
  expect full_row(shapes([(3, 2), (3, 2), (3, 2)]), 1000)
    == Row { height: 222, widths: [333, 334, 333] }
  expect full_row(shapes([(10, 1)]), 1006) == Row { height: 101, widths: [1006] }
}

test "the height is rounded the other way if that's what keeps the proportions" {
  // The exact height is 103.4, but at 103 a width of 59 would be 1.06 too wide.
  row = full_row(List.filled(6, Picture { width: 9, height: 16 }), 349)
  expect row == Row { height: 104, widths: [58, 58, 59, 58, 58, 58] }
}

test "slivers get a pixel each, and the row is lowered to pay for them" {
  pictures = List.filled(50, Picture { width: 1, height: 1_000_000 }) + shapes([(1, 1)])
  row = full_row(pictures, 100)
  expect row.height == 51 and row.widths == List.filled(50, 1) + [50]
}

test "the most extreme proportions still fill the row" {
  expect full_row(shapes([(max_pixels, 1)]), 100) == Row { height: 1, widths: [100] }
  expect full_row(shapes([(1, max_pixels)]), max_pixels).widths == [max_pixels]
}

test "a last row is left at the target, however little it lacks" {
  expect last_row(shapes([(3, 2), (2, 3)]), 435, 200) == Row { height: 200, widths: [300, 133] }
  expect last_row(shapes([(10, 1)]), 1001, 100) == Row { height: 100, widths: [1000] }
}

test "a last row that fits exactly is full, though each width rounds down" {
  expect last_row(shapes([(1, 6), (1, 6), (1, 6)]), 100, 200)
    == Row { height: 200, widths: [33, 34, 33] }
}

test "a last row that's too wide is shrunk to fit" {
  expect last_row(shapes([(3, 2), (3, 2)]), 540, 200) == Row { height: 180, widths: [270, 270] }
}

// The model. It goes by README.md's words, and tries every width.
fn is_within_a_pixel(picture: Picture, width: Int, height: Int) -> Bool {
  (width - 1) * picture.height <= height * picture.width <= (width + 1) * picture.height
    or (height - 1) * picture.width <= width * picture.height <= (height + 1) * picture.width
}

fn model_can_fill(pictures: [Picture], room: Int, height: Int) -> Bool {
  var least = 0, most = 0
  for picture in pictures {
    var widths = List<Int>()
    for width in 1..=room {
      if is_within_a_pixel(picture, width, height) { widths.push(width) }
    }

    least += widths.first() else return false
    most += widths[widths.size - 1]
  }

  least <= room <= most
}

fn exact_height(pictures: [Picture], room: Int) -> F64 {
  F64(room) / pictures.sum(picture => F64(picture.width) / F64(picture.height))
}

fn expect_nearest(pictures: [Picture], room: Int, height: Int, max_height: Int = Int.max_value()) {
  expect model_can_fill(pictures, room, height)

  exact = exact_height(pictures, room)
  distance = (F64(height) - exact).abs()
  for other in 1..=min((exact + distance).to_int_clamped(), max_height) {
    if (F64(other) - exact).abs() + 1e-6 < distance {
      expect not model_can_fill(pictures, room, other)
    }
  }
}

type Side = Int where 1 <= it <= 40

// The proportions of a generated picture, which are small enough for the model to try every width.
data Small { width: Side, height: Side }

fn Small.picture(self) -> Picture { shape(@width, @height) }

type Room = Int where 20 <= it <= 3000

test "no height that would fill the row is nearer the exact one" (
  first: Small,
  rest: List<Small>,
  room: Room,
) {
  pictures = ([first] + rest.first_items(19)).map(small => small.picture())
  expect_nearest(pictures, room, full_row(pictures, room).height)
}

// Generated rows seldom need the search for a height, so these are made to: copies of a picture all
// round the same way, and slivers take a whole pixel each.
test "no height is nearer, where rounding the exact one doesn't work" {
  copies = each(6, 20)
  var raised = 0, lowered = 0
  for (width, height) in [(9, 16), (2, 3), (4, 5), (9, 10), (1, 5), (1, 1), (11, 10), (3, 2)] {
    for slivers in [0, 1, 6] {
      pictures = List.filled(copies, Picture { width, height })
        + List.filled(slivers, Picture { width: 1, height: 100 })
      for room in pictures.size..=90 {
        row = full_row(pictures, room)
        expect_nearest(pictures, room, row.height)

        error = F64(row.height) - exact_height(pictures, room)
        if error > 0.5 { raised += 1 }
        if error < -0.5 { lowered += 1 }
      }
    }
  }

  expect raised > 10 and lowered > 10
}

test "a last row that's shrunk gets the nearest height that isn't above its target" {
  pictures = List.filled(6, Picture { width: 9, height: 16 }) + shapes([(1, 100)])
  for target in 1..=20 {
    for room in pictures.size..=70 {
      row = last_row(pictures, room, target)

      // It's full exactly when it's within half a pixel of the edge, with at least a pixel each.
      is_full = 6 * max(9 * target, 16) + 16 + 8 >= room * 16
      expect (row.widths.sum() == room) == is_full
      if is_full { expect_nearest(pictures, room, row.height, target) }
    }
  }
}

type Copies = Int where 1 <= it <= 60
type Target = Int where 1 <= it <= 300

// Copies of a picture all round the same way, so their errors add up.
test "a last row is full just if its exact width is within half a pixel of the edge" (
  repeated: Small,
  copies: Copies,
  others: List<Small>,
  target: Target,
) {
  pictures = (List.filled(copies, repeated) + others.first_items(5)).map(small => small.picture())
  exact = pictures.sum(picture => max(F64(picture.width * target) / F64(picture.height), 1.0))
  middle = exact.to_int_clamped(1, max_pixels)
  for room in max(middle - 2, pictures.size)..=middle + pictures.size + 1 {
    lack = F64(room) - exact
    is_full = last_row(pictures, room, target).widths.sum() == room
    if lack < 0.5 - 1e-6 { expect is_full }
    if lack > 0.5 + 1e-6 { expect not is_full }
  }
}
