// Grows a gallery to nearly a million pictures as a user of the package would, and checks that the
// last batches are as quick as the first.

import justified { Bookmark, GrowingGallery, Options, Picture }
import ./support/checks { check }

// A median isn't moved by the pauses of a busy machine.
fn median(times: [Duration]) -> Duration { times.sorted()[times.size / 2] }

fn main() {
  batch = List.filled(30, Picture { width: 1, height: 1 })
  var gallery = GrowingGallery.new(Options { width: 620, row_height: 200, gap: 10 })
  var settled = 0, times = List<Duration>()
  for _ in 0..999_990 / batch.size {
    began = Clock.monotonic()
    growth = gallery.add(batch)
    times.push(Clock.monotonic() - began)

    check(growth.first == settled, "an answer begins after the pictures that settled before")
    for place in growth.settled {
      check(
        (place.x, place.y) == (settled % 3 * 210, settled / 3 * 210),
        "each picture settles once, in order",
      )

      settled += 1
    }
  }

  last = gallery.add([])
  check(settled == 999_984 and last.open.size == 6, "all but two rows are settled")
  check(last.height == 69_999_290, "the height is the whole gallery's")
  check(
    gallery.bookmark() == Bookmark { settled_count: 999_984, bottom: 69_998_870 },
    "the bookmark is at the last settled row",
  )

  // Work that grew with the settled pictures would make these differ by dozens of times.
  (early, late) = (median(times.first_items(1000)), median(times.last_items(1000)))
  Console.print("a batch took {early} at first, and {late} in the end")
  check(late <= early * 5, "the last batches are as quick as the first")
}
