// Scales one row of pictures, and rounds it to pixels.

part proofs/row

must not panic

import ./justified { Gap, Picture, Pixels, Rectangle, max_pixels }
import ./rules/ending { fill_the_room }
import ./rules/placement { is_beside, keeps_proportions, never_overlap }
import ./shares { share_out }
import ./widths { Height, Rounding, exact_width_is_allowed, parts_at, parts_per_pixel, width_at }

pub data Row { height: Height, widths: List<Int> }

// Whether the row shows each of these pictures in its own proportions.
pub spec fn Row.shows(self, pictures: [Picture]) -> Bool {
  @widths.size == pictures.size and every i in 0..pictures.size {
    @widths[i] >= 1 and keeps_proportions(pictures[i], @widths[i], @height)
  }
}

// Sets the row's pictures side by side, from the container's left edge.
pub fn Row.place(self, top: Int, gap: Gap) -> List<Rectangle> {
  proved require @widths.size >= 1 and every width in @widths { width >= 1 }
  proved require @span(gap) <= max_pixels
  claim result.size == @widths.size and result[0].x == 0
  claim every i in 0..result.size {
    result[i].y == top
      and result[i].height == @height
      and result[i].width == @widths[i]
      and 0 <= result[i].x
      and result[i].x + result[i].width <= @span(gap)
  }

  claim every i in 0..result.size { result[i].x == @widths[..i].sum() + i * gap }
  claim never_overlap(result)
  claim every i in 1..result.size { is_beside(result[i - 1], result[i], gap) }
  claim result[result.size - 1].x + result[result.size - 1].width == @span(gap)

  var rectangles = List<Rectangle>(), x = 0
  for at, width in @widths {
    invariant rectangles.size == at and x == @widths[..at].sum() + at * gap and x >= 0

    rectangles.push(Rectangle { x, y: top, width, height: @height })
    x += width + gap
  }

  rectangles
}

// The row's width, gaps included.
pub spec fn Row.span(self, gap: Int) -> Int { @widths.sum() + (@widths.size - 1) * gap }

// Scales the pictures to fill the room, which is the container's width less the gaps.
pub fn full_row(pictures: [Picture], room: Pixels) -> Row {
  proved require 1 <= pictures.size <= room
  claim result.shows(pictures) and result.widths.sum() == room
  claim result.height <= room * pictures[0].height

  // At this height, the first picture would fill the room by itself.
  max_height = room * pictures[0].height
  fill(pictures, room, max_height)
}

// Shrinks the pictures to fill the room if they have to, and otherwise leaves them at the target.
pub fn last_row(pictures: [Picture], room: Pixels, target: Height) -> Row {
  proved require 1 <= pictures.size <= room
  claim result.shows(pictures) and result.widths.sum() <= room and result.height <= target
  claim (result.widths.sum() == room) == fill_the_room(pictures, target, room)
  claim if result.widths.sum() < room { result.height == target }

  natural = natural_width(pictures, target)
  if natural >= room { return fill(pictures, room, target) }

  // If many widths round up, they can reach the edge though the row is short.
  nearest = total_width(pictures, target, :nearest)
  scale(pictures, if nearest < room { nearest } else { natural }, target)
}

// Whether `last_row` would leave these pictures short at this height.
pub fn is_short(pictures: [Picture], room: Pixels, height: Height) -> Bool {
  proved require pictures.size <= room
  claim result == not fill_the_room(pictures, height, room)

  natural_width(pictures, height) < room
}

// How wide the pictures are together at this height. Only their total is rounded, since the errors
// in their own widths would add up to as much as a pixel each.
fn natural_width(pictures: [Picture], height: Height) -> Int {
  proved require pictures.size <= max_pixels
  claim every room: Pixels { (result >= room) == fill_the_room(pictures, height, room) }
  claim width_sum(pictures, height, :narrowest) <= result <= width_sum(pictures, height, :widest)

  proof parts_add_up(pictures, height)
  parts = pictures.sum(picture => i128(parts_at(picture, height)))
  Int((parts + parts_per_pixel / 2) / parts_per_pixel)
}

fn fill(pictures: [Picture], room: Pixels, max_height: Height) -> Row {
  proved require pictures.size <= room <= width_sum(pictures, max_height, :widest)
  claim result.shows(pictures) and result.widths.sum() == room and result.height <= max_height

  scale(pictures, room, filling_height(pictures, room, max_height))
}

// Rounds the pictures' widths at this height, so that they add up to the room.
fn scale(pictures: [Picture], room: Pixels, height: Height) -> Row {
  proved require pictures.size <= room and can_fill(pictures, room, height)
  claim result.shows(pictures) and result.widths.sum() == room and result.height == height

  nearest = pictures.map(picture => width_at(picture, height, :nearest))
  shares = if nearest.sum() <= room {
    share_out(room, nearest, pictures.map(picture => width_at(picture, height, :widest)))
  } else {
    share_out(room, pictures.map(picture => width_at(picture, height, :narrowest)), nearest)
  }

  Row { height, widths: shares }
}

// Returns the whole height nearest to the exact one at which the pictures can fill the room, with
// none of them more than a pixel out of proportion.
fn filling_height(pictures: [Picture], room: Pixels, max_height: Height) -> Height {
  proved require pictures.size <= room <= width_sum(pictures, max_height, :widest)
  claim can_fill(pictures, room, result) and result <= max_height

  exact = F64(room) / pictures.sum(picture => picture.aspect_ratio())
  rounded = exact.round().to_int_clamped(1, max_height)
  if can_fill(pictures, room, rounded) { return rounded }

  // The widths may all have been rounded the same way, or slivers may have been given a whole
  // pixel.
  var low: Height = 1, high = max_height
  while low < high {
    invariant low <= high <= max_height
    invariant width_sum(pictures, low, :narrowest) <= room <= width_sum(pictures, high, :widest)

    middle = low + (high - low) / 2
    is_too_low = if middle < rounded {
      total_width(pictures, middle + 1, :narrowest) <= room
    } else {
      total_width(pictures, middle, :widest) < room
    }

    prove width_sum(pictures, middle + 1, :narrowest) <= width_sum(pictures, middle, :widest)
    if is_too_low { low = middle + 1 } else { high = middle }
  }

  low
}

fn can_fill(pictures: [Picture], room: Pixels, height: Height) -> Bool {
  proved require pictures.size <= max_pixels

  total_width(pictures, height, :narrowest) <= room <= total_width(pictures, height, :widest)
}

fn total_width(pictures: [Picture], height: Height, rounding: Rounding) -> Int {
  proved require pictures.size <= max_pixels
  claim result == width_sum(pictures, height, rounding)

  pictures.sum(picture => Int(width_at(picture, height, rounding)))
}

spec fn width_sum(pictures: [Picture], height: Height, rounding: Rounding) -> Int {
  pictures.sum(picture => Int(width_at(picture, height, rounding)))
}
