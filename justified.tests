import ./helpers { featured, paired, panics, square }

const landscape = Picture { width: 3, height: 2 }
const portrait = Picture { width: 2, height: 3 }

test "rows are placed under each other, with gaps between but not around them" {
  gallery = layout([landscape, square, square, landscape, portrait], Options {
    width: 560,
    row_height: 200,
    gap: 10,
  })

  expect gallery.rectangles == [
    Rectangle { x: 0, y: 0, width: 330, height: 220 },
    Rectangle { x: 340, y: 0, width: 220, height: 220 },
    Rectangle { x: 0, y: 230, width: 220, height: 220 },
    Rectangle { x: 230, y: 230, width: 330, height: 220 },
    Rectangle { x: 0, y: 460, width: 133, height: 200 },
  ]

  expect gallery.height == 660 and gallery.is_last_row_short
}

test "an empty gallery has no rows" {
  expect layout([], Options { width: 100, row_height: 50, gap: 10 })
    == Layout { rectangles: [], height: 0, is_last_row_short: false }
}

test "a last row that reaches the edge isn't short" {
  gallery = layout([square, square], Options { width: 210, row_height: 100, gap: 10 })
  expect gallery.height == 100 and not gallery.is_last_row_short
}

test "a short last row of narrow pictures isn't stretched to the edge" {
  // These are 6.25 wide at the target, so together they lack 112.5.
  spines = List.filled(150, Picture { width: 1, height: 8 })
  gallery = layout(spines, Options { width: 1050, row_height: 50 })
  expect gallery.is_last_row_short
  expect gallery.rectangles.all(place => place.width == 6 and place.height == 50)
}

test "a last row that lacks less than a pixel for each picture is still short" {
  gallery = layout(List.filled(12, portrait), Options { width: 1608, row_height: 200 })
  expect gallery.is_last_row_short and gallery.rectangles.all(place => place.width == 133)
}

test "a short last row isn't stretched to the edge by widths that all round up" {
  // These are 22.5 wide at the target, and would fill the container at 23 each.
  stories = List.filled(40, Picture { width: 9, height: 16 })
  gallery = layout(stories, Options { width: 920, row_height: 40 })
  expect gallery.is_last_row_short and gallery.rectangles.sum(place => place.width) == 900
}

test "a gap that's wider than the container leaves a picture in each row" {
  gallery = layout([square, square], Options { width: 50, row_height: 100, gap: 60 })
  expect gallery.rectangles == [
    Rectangle { x: 0, y: 0, width: 50, height: 50 },
    Rectangle { x: 0, y: 110, width: 50, height: 50 },
  ]
}

test "a gallery that's too tall to measure is refused" {
  slivers = List.filled(4, Picture { width: 1, height: max_pixels })
  expect layout(slivers, Options {
    width: max_pixels,
    row_height: 1,
    gap: max_pixels,
  }) fails TooTall {}
}

test "a gallery is refused if it's a gap that makes it too tall to measure" {
  slivers = List.filled(2, Picture { width: 1, height: max_pixels })
  options = Options { width: max_pixels, row_height: max_pixels, gap: max_pixels }

  // The third row ends less than a gap short of 2^63.
  third = Picture { width: 2, height: 3 }
  expect layout(slivers + [third, square], options) fails TooTall {}
}

fn tops(pictures: [Picture], options: Options) -> List<Int> {
  layout(pictures, options).rectangles.map(rectangle => rectangle.y)
}

test "a pair shares a row, though the best break would part it" {
  options = Options { width: 300, row_height: 100 }
  expect tops([square, square, square, square, square], options) == [0, 0, 0, 100, 100]
  expect tops([square, square, paired, square, square], options) == [0, 0, 0, 0, 75]
}

test "a long group is shrunk into one row" {
  expect tops(List.filled(20, paired), Options { width: 300, row_height: 100 })
    == List.filled(20, 0)
}

test "a mark on the last picture is ignored" {
  options = Options { width: 300, row_height: 100 }
  expect layout([square, paired], options) == layout([square, square], options)
}

test "a group is refused only when it can't have a pixel for each picture" {
  pictures = [square, paired, paired, square, square]
  expect layout(pictures, Options { width: 23, row_height: 100, gap: 10 }).rectangles[3].x == 22
  expect layout(pictures, Options { width: 22, row_height: 100, gap: 10 }) fails GroupTooWide {
    first: 1,
  }
}

test "of several groups that are too wide, the last is named" {
  options = Options { width: 22, row_height: 100, gap: 10 }
  trio = List.filled(2, paired) + [square]
  expect layout(trio + trio, options) fails GroupTooWide { first: 3 }
  expect layout(trio + [square, paired] + trio + [paired, square], options) fails GroupTooWide {
    first: 4,
  }

  // The mark on the last picture is ignored, so these end in a pair and in a trio.
  expect layout(trio + [paired, paired], options) fails GroupTooWide { first: 0 }
  expect layout(trio + [paired, paired, paired], options) fails GroupTooWide { first: 3 }
}

fn heights(pictures: [Picture], options: Options) -> List<Int> {
  layout(pictures, options).rectangles.map(rectangle => rectangle.height)
}

test "a featured picture's row is half as tall again" {
  pictures = [square, square, square, featured, square, square, square, square]
  expect heights(pictures, Options { width: 300, row_height: 100 })
    == [100, 100, 100, 150, 150, 100, 100, 100]
}

test "the featured height can be chosen" {
  expect heights([featured, square, square, square], Options {
    width: 300,
    row_height: 100,
    featured_height: 300,
  }) == [300, 100, 100, 100]
}

test "a short last row with a featured picture stays at the featured height" {
  gallery = layout([square, featured], Options { width: 1000, row_height: 101 })
  expect gallery.height == 152 and gallery.is_last_row_short
}

test "featuring a picture can shrink it, if another is featured too" {
  options = Options { width: 900, row_height: 200 }
  pair = [square, Picture { ..portrait, is_featured: true }]
  strip = Picture { width: 4, height: 1 }
  one = layout(pair + [strip], options)
  expect one.rectangles[..2].all(place => place.height == 540) and one.is_last_row_short
  expect one.rectangles[2] == Rectangle { x: 0, y: 540, width: 800, height: 200 }

  both = layout(pair + [Picture { ..strip, is_featured: true }], options)
  expect both.rectangles.map(place => (place.width, place.height))
    == [(159, 159), (106, 159), (635, 159)]
  expect both.height == 159 and not both.is_last_row_short
}

test "a failure says what went wrong" {
  expect "{GroupTooWide { first: 4 }}"
    == "the group that begins at picture 4 can't fit in one row, even at a pixel each"
  expect "{TooTall {}}" == "the gallery would be 2^63 pixels tall or more"
}

// The largest size, from README.md and not from the code.
const largest = 2_147_483_647

// Builds a picture and options from numbers that nothing has checked, as a caller might.
fn build(
  picture_width: Int = 1,
  picture_height: Int = 1,
  width: Int = 1,
  row_height: Int = 1,
  gap: Int = 0,
  featured_height: Int = largest,
) -> (Picture, Options) {
  picture = Picture { width: picture_width, height: picture_height }
  (picture, Options { width, row_height, gap, featured_height: Pixels(featured_height) })
}

test "a size that's out of range is turned away" {
  size = each(Int.min_value(), -1, 0, largest + 1, Int.max_value())
  expect Pixels.of(size) is none
  expect panics(() => build(picture_width: size))
  expect panics(() => build(picture_height: size))
  expect panics(() => build(width: size))
  expect panics(() => build(row_height: size))
  expect panics(() => build(featured_height: size))
}

test "the smallest and largest sizes are accepted" {
  size = each(1, largest)
  expect Pixels.of(size) == size
  (picture, options) = build(size, size, size, size, size, size)
  expect layout([picture], options).height == size
}

test "a gap may be 0, but not negative or too large" {
  expect not panics(() => build(gap: 0))
  expect panics(() => build(gap: -1))
  expect panics(() => build(gap: largest + 1))
}

test "a featured height may equal the row height, but not be below it" {
  expect not panics(() => build(row_height: 200, featured_height: 200))
  expect panics(() => build(row_height: 200, featured_height: 199))
}
