// The pictures and helpers that several files of tests share.

import sim
import tasks
import ./justified { Options, Picture, Pixels, layout }

pub const square = Picture { width: 1, height: 1 }
pub const paired = Picture { ..square, keep_with_next: true }
pub const featured = Picture { ..square, is_featured: true }

pub fn shape(width: Pixels, height: Pixels) -> Picture { Picture { width, height } }

pub fn shapes(sides: [(Pixels, Pixels)]) -> List<Picture> {
  sides.map(((width, height)) => shape(width, height))
}

// Reads the breaks off the finished layout, so a test also covers how it follows the plans.
pub fn row_ends(pictures: [Picture], options: Options) -> List<Int> {
  rectangles = layout(pictures, options).rectangles
  var ends = List<Int>()
  for end in 1..=rectangles.size {
    if end == rectangles.size or rectangles[end].x == 0 { ends.push(end) }
  }

  ends
}

pub fn panics<T: Owned + Copy>(work: concurrent fn() -> T) -> Bool {
  sim.allow_panics(100)
  _ = tasks.isolated(work) catch report { return report.reason is :panic }
  false
}
