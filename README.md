# justified
This package lays out a gallery of portraits, landscapes and panoramas with straight edges. You give it the pictures' proportions, in order. It breaks them into rows of equal width and nearly equal height, and gives you a rectangle for each picture.

## Laying out a gallery
Add the package to your program with `stet add DIR gallery/justified`, where DIR is this folder. Then call `layout`.

```stet
import gallery/justified { Options, Picture }

fn main() {
  pictures = [
    Picture { width: 6000, height: 4000, is_featured: true },
    Picture { width: 4, height: 3 },
    Picture { width: 2, height: 3, keep_with_next: true },
    Picture { width: 2, height: 3 },
    Picture { width: 3, height: 1 },
    Picture { width: 1, height: 1 },
  ]

  gallery = justified.layout(pictures, Options { width: 900, row_height: 200, gap: 10 })
  for place in gallery.rectangles {
    Console.print("{place.width} x {place.height} at ({place.x}, {place.y})")
  }

  Console.print("{gallery.height} high, last row short: {gallery.is_last_row_short}")
}
```
```text
471 x 314 at (0, 0)
419 x 314 at (481, 0)
135 x 203 at (0, 324)
135 x 203 at (145, 324)
610 x 203 at (290, 324)
200 x 200 at (0, 537)
737 high, last row short: true
```
To see a larger gallery, run `stet build demo/main.stet -o tmp/demo && tmp/demo > tmp/gallery.svg` in this folder.

| Field | Meaning |
|-|-|
| `Picture.width`, `height` | These are its proportions, in any unit. |
| `Picture.is_featured` | Its row aims at the featured height. |
| `Picture.keep_with_next` | It shares a row with the next picture. Several marks in a run make a larger group. |
| `Options.width` | This is the container's width. |
| `Options.row_height` | Rows aim at this height. |
| `Options.gap` | This space goes between pictures and between rows, but not around the edges. It's 0 by default. |
| `Options.featured_height` | A row with a featured picture aims at this height. By default it's half as tall again as `row_height`, rounded up. |
| `Options.match_last_row` | A short last row takes the height of the row above it. It's off by default. |

**A bad size panics** where the Picture or Options is built. Sizes are whole numbers from 1 to 2³¹ − 1, the gap may also be 0, and the featured height can't be below the row height. Check a number from outside with `Pixels.of(n)` or `Gap.of(n)`, which return none for a bad one, and compare the two heights yourself.

`layout` fails with `GroupTooWide { first }` if a group can't fit in a row even at a pixel for each picture, and with `TooTall` if the gallery's height wouldn't fit in an Int.

## How the rows are chosen
Each row is scaled until its pictures and gaps fill the container. At that exact height, it strays from its target by `height / target + target / height − 2`, so half the target is as bad as double. The package chooses the breaks that stray least over the whole gallery, so adding a picture at the end can change earlier rows. In a tie, the breaks whose earlier rows hold fewer pictures win.

A last row that would have to grow to fill the container is short. By default it stays at its target. It lines up on the left, and counts as not straying. One that's too wide shrinks like any other row, and one within half a pixel of the edge counts as full.

## What's proved, in short
It's proved that every full row is exactly the container's width, that the pictures keep their order and their proportions to within a pixel, that groups share a row, and that a short last row is never blown up to fill. Within some limits, it's also proved that no other breaks stray less. Which breaks win a tie, whether rounding picks the nearest sizes, and speed are only tested. The [full lists](#whats-proved) come after the fine print.

## Matching the last row
Since a short last row stays at its target, like pictures can change size at the bottom. With `match_last_row`, that row takes the height that the row above is drawn at, with [a few exceptions](#when-the-last-row-isnt-matched).

```stet
import gallery/justified { Options, Picture }

fn main() {
  squares = List.filled(4, Picture { width: 1, height: 1 })
  for match_last_row in [false, true] {
    options = Options { width: 650, row_height: 200, gap: 10, match_last_row }
    gallery = justified.layout(squares, options)
    Console.print("{gallery.rectangles.map(place => place.height)}, {gallery.height} high")
  }
}
```
```text
[210, 210, 210, 200], 420 high
[210, 210, 210, 210], 430 high
```
The row stays on the left, is still reported as short, and still counts as not straying. The gallery's height goes by its new height. No break changes, and no other rectangle.

Like pictures stand in columns. If a matched row has fewer pictures than the row above, and every one has exactly the proportions of the picture at its place there, in any unit, each takes that picture's x and width. That holds even if the row above is exactly at `row_height`. Any other matched row is rounded like any short row.

## A gallery that grows
Calling `layout` again with more pictures can move rows that the visitor has already seen. A `GrowingGallery` takes its pictures in batches, and only moves its open rows, which are the last two. For another number, write `GrowingGallery.new(options, open_rows: 3)`.

```stet
import gallery/justified { GrowingGallery, Options, Picture, Rectangle }

fn draw(position: Int, place: Rectangle, state: Str) {
  Console.print("{position}: {place.width} x {place.height} at ({place.x}, {place.y}), {state}")
}

fn main() {
  square = Picture { width: 1, height: 1 }
  wide = Picture { width: 2, height: 1 }
  var gallery = GrowingGallery.new(Options { width: 610, row_height: 200, gap: 10 })

  // Each batch is what loads as the visitor nears the bottom.
  batches: List<List<Picture>> = [[wide, square, square, wide, square], [wide, wide, square]]
  for batch in batches {
    growth = gallery.add(batch)
    for at, place in growth.settled { draw(growth.first + at, place, "settled") }
    for at, place in growth.open { draw(growth.first + growth.settled.size + at, place, "open") }
    Console.print("{growth.height} high, last row short: {growth.is_last_row_short}")
  }
}
```
```text
0: 400 x 200 at (0, 0), settled
1: 200 x 200 at (410, 0), settled
2: 200 x 200 at (0, 210), open
3: 400 x 200 at (210, 210), open
4: 200 x 200 at (0, 420), open
620 high, last row short: true
2: 200 x 200 at (0, 210), settled
3: 400 x 200 at (210, 210), settled
4: 200 x 200 at (0, 420), open
5: 400 x 200 at (210, 420), open
6: 400 x 200 at (0, 630), open
7: 200 x 200 at (410, 630), open
830 high, last row short: false
```
`add` lays out the open rows' pictures and the batch just as `layout` would, one gap below the settled rows. Then all but the open rows settle for good. Marks work across batches, and an empty batch changes nothing. Positions count from 0, and they and the coordinates are those of the whole gallery.

| Field | Meaning |
|-|-|
| `Growth.first` | The answer begins at this position, which is the number of pictures settled before. |
| `Growth.settled` | These rectangles have just settled. Each is given once, in order, and never moves. |
| `Growth.open` | These come next, and replace the open ones that you had. They're final if nothing more comes. |
| `Growth.height`, `is_last_row_short` | These describe the whole gallery. |

`add` fails as `layout` does, judged on the whole gallery, and then leaves the gallery as it was. A long run of marks can [make it refuse every later batch](#a-gallery-can-get-stuck). Less than 1 open row panics, so check a number from outside with `OpenRows.of(n)`. **With one open row, `match_last_row` does nothing.**

**A change of width, or of any other option, means beginning again** with a new gallery and the first picture. Old bookmarks are no use then, and `resume` can't tell, since they don't record the options.

### Bookmarks
A server can forget its gallery between pages. A `Bookmark` is two whole numbers: how many pictures are settled, and the bottom of the last settled row. Resume from it with the same options and open rows, and add the pictures from that position on. The open pictures may come again alone or at the head of the next batch, and the rectangles are those of a gallery that was never interrupted.

```stet
import gallery/justified { Bookmark, GrowingGallery, Options, Picture }

const options = Options { width: 620, row_height: 200, gap: 10 }

// Answers a browser that sends its last bookmark, and wants the album up to this position.
fn serve_page(album: [Picture], bookmark: Bookmark, end: Int) -> Bookmark? {
  var gallery = GrowingGallery.resume(bookmark, options) catch _ { return none }

  // A bookmark that's well formed can still be past the end of this album.
  if not (bookmark.settled_count <= end <= album.size) { return none }

  growth = gallery.add(album[bookmark.settled_count..end])
  Console.print("from {growth.first}: {growth.settled.size} settled, {growth.open.size} open")
  gallery.bookmark()
}

fn main() {
  album = List.filled(10, Picture { width: 1, height: 1 })
  var bookmark = Bookmark { settled_count: 0, bottom: 0 }
  for end in [7, 10] {
    bookmark = serve_page(album, bookmark, end) else return
    Console.print("bookmark ({bookmark.settled_count}, {bookmark.bottom})")
  }

  forged = Bookmark { settled_count: 3, bottom: 0 }
  if serve_page(album, forged, 10) is none { Console.print("(3, 0) is refused") }
}
```
```text
from 0: 3 settled, 4 open
bookmark (3, 200)
from 3: 3 settled, 4 open
bookmark (6, 410)
(3, 0) is refused
```
A Bookmark can hold any numbers. `resume` fails with `BadBookmark` if either is negative, if just one is 0, or if the count is above 10¹⁵. Until a resumed gallery has pictures, its height is the bookmark's bottom, and its last row isn't short.

## The fine print
### A gallery can get stuck
**If the last picture is kept with the next, and its group has no room for one more, every later batch that has pictures is refused** with `GroupTooWide`. The batch that filled the group is accepted with no warning, since a mark on the last picture is ignored until another arrives. At 320 wide with a gap of 10, that takes 30 marked pictures in a run.

The way out is to resume from the bookmark, and add the open pictures again with the last one's mark cleared. No settled picture moves.

```stet
import gallery/justified { GroupTooWide, GrowingGallery, Options, Picture }

fn main() {
  options = Options { width: 320, row_height: 200, gap: 10 }
  square = Picture { width: 1, height: 1 }
  var album = List.filled(30, Picture { ..square, keep_with_next: true })
  var gallery = GrowingGallery.new(options)
  _ = gallery.add(album)

  growth = gallery.add([square]) catch GroupTooWide { first } {
    Console.print("stuck on the group at {first}")
    bookmark = gallery.bookmark()
    gallery = GrowingGallery.resume(bookmark, options)
    album[album.size - 1].keep_with_next = false
    gallery.add(album[bookmark.settled_count..] + [square])
  }

  Console.print("{growth.open.size} open, {growth.height} high")
}
```
```text
stuck on the group at 0
31 open, 211 high
```

### When the last row isn't matched
The last row is left as it would be without `match_last_row` if:
- it isn't short, or there's no row above it;
- it or the row above has a featured picture;
- the row above is under four fifths of `row_height`, or over five quarters of it. A row exactly at either limit is matched;
- it wouldn't be short at the new height;
- the row above has settled, since a bookmark doesn't tell that row's height. With one open row it always has. With more, this only happens after a bookmark, while the pictures added since make just one row.

### Featuring is an aim and not a promise
Straying least comes first, so featuring a picture can leave it unchanged, or rarely shrink it. Take a square, a featured 2:3 and a 4:1, in 900 pixels at a row height of 200: featuring the 4:1 as well takes it from 200 high to 159. Featuring can also cost a last row its match. In 320 pixels with a featured height of 220, a 3:4 below a 4:3 then goes from 240 high to 220.

### There's a limit to recognizing a tie
Totals within 10⁻⁹ of each other count as a tie. But each row's straying is worked out in floats, and the errors add up over the rows in which the two sets of breaks differ.

| If those rows are | Equal totals are a tie across at least |
|-|-|
| within a tenth of their targets | ten million pictures |
| between half and double their targets | a million pictures |
| at most k times too tall or too low | 500,000 / k pictures |

Past that, either set may win. So may either if several near ties within those rows, of under 10⁻⁹ each, add up to more than 10⁻⁹.

### Speed
The time grows with the number of pictures times the number that fit in a row at `row_height`. A million pictures at six to a row take about 0.2 s, and at 200 to a row about 2.5 s. A container so wide that 80,000 share one row takes about 25 s.

In a growing gallery, a batch's time and the memory kept depend only on the batch and the open rows. Adding 30 squares takes about 4 µs.

## What's proved
### Every layout
- Every row but a short last one is exactly the container's width, gaps included.
- Each picture has one rectangle, in reading order. Those in a row have the same top and height, and the gaps are exact. None overlaps another or leaves the container.
- Each rectangle is at least a pixel each way, and moving one of its sides by at most a pixel would make its proportions exact.
- Pictures that belong together share a row.
- The last row is short exactly when its pictures, at the target height and before rounding, stop over half a pixel from the edge. Each picture counts as at least a pixel wide.
- A full last row is never taller than its target.
- A short last row is exactly as tall as the row above, if `match_last_row` is on and none of its exceptions applies. Otherwise it's exactly at its target.
- A matched row that repeats the start of a longer row above it has exactly those pictures' x and widths.
- `is_last_row_short` and `height` are true to the rectangles.

### `layout`
- It always ends, and never panics.
- It fails with `GroupTooWide` exactly when some group can't fit, and names the last such group.
- It can only fail with `TooTall` on huge sizes: the sum of `picture.height × options.width + gap` over all the pictures has to be above 2⁶².
- If it succeeds both with and without `match_last_row`, the two layouts have the same breaks, agree on whether the last row is short, and differ in no rectangle outside a short last row.

### The choice of breaks
- In a gallery of up to ten million pictures, no other breaks stray less, by more than 10⁻⁹ for each of their rows. A row with a featured picture is measured against the featured height.
- If a gallery of up to a million pictures can be broken so that it strays by at most 0.005 in all, then every row but the last is within a tenth of its target.

Both proofs have these limits:
- They go by exact heights, and not by those that are drawn. A picture that would be under a pixel wide is drawn a whole pixel wide, so a row with many of those is drawn lower.
- They don't compare with breaks that squeeze a row to under a millionth of its target, unless that row is a single picture or group.
- Each row's straying is worked out in floats, and rounded down to a multiple of 10⁻¹⁷. rules/straying.stet has the definitions.

### A growing gallery
- A batch places the open rows' pictures and its own exactly as `layout` would, one gap below the settled rows. So the breaks are the best for those pictures, though not always for the whole gallery.
- Then all but the open rows settle. A settled picture is never given again, and only the open rows' pictures are kept.
- After any run of batches from the top, the settled rectangles and the latest open ones together keep the rules under "Every layout".
- A batch is only refused if `layout` would refuse those pictures, if the whole height wouldn't fit in an Int, or if the gallery would have over 2⁵⁶ pictures, which counts as `TooTall`. A group that's too wide is named by its position in the whole gallery. A refusal changes nothing.
- `resume` refuses exactly the bookmarks that are listed above. Neither it nor `add` ever panics, whatever the bookmark.
- A resumed gallery answers just as the unbroken one would, if it has the same options and open rows, and gets the open pictures at the head of its first batch. Once that batch is accepted, the two are the same gallery.

These don't promise that a short last row gets its match, since the row above may have settled. With one open row, a batch is laid out with `match_last_row` off. With more, it's only tested that the row above is still open.

## What's only tested
- Tests check that no other breaks stray less by the formula above, worked out separately and with squeezed rows allowed. They try every set of breaks for up to 10 pictures, and every row for 100 ordinary pictures and for 40 of any shapes and heights. No test has over a million pictures.
- A tie goes to the breaks with fewer pictures in earlier rows. That's only proved for each row by itself, taking the rows after it as chosen. Tests compare galleries of over 1,200 rows with a model that has no floats, and settle one tie across a million pictures. The limits on recognizing a tie are worked out by hand.
- Featuring a picture never lowers its row's exact height, if no other is featured and it isn't in the last row before or after.
- In rows of ordinary sizes, a full row's height is the whole number nearest its exact one at which the proportions can be kept. The exact height is a float, so one near 2⁵³ pixels can be further off.
- A short last row's widths are the nearest whole numbers, unless those would reach the edge or it takes the columns above it.
- With two or more open rows, a gallery that's grown from the top never has a short last row just below a settled one, so it always gets its match.
- Across a run of batches, `match_last_row` changes nothing outside a short last row.
- An empty batch changes nothing, and open pictures that come again alone after a bookmark get the same rectangles. Tests resume before every batch of random galleries, ties included, and also compare the reasons for refusals.
- A bad size, a featured height below the row height, or less than 1 open row panics. That's checked as the program runs, and tests try each limit from both sides.
- In a million ordinary pictures, nine rows in ten are within a tenth of their target (test/large.stet).
- The last batches of a million pictures are about as quick as the first (test/growing.stet).
- The examples above print what's shown, and `stet add` has no warning about the package (test/add.sh).

## Where things are
The .stet files in this folder are the code that runs, beginning at justified.stet. The files in rules/ state what its claims mean, and call none of that code. Those in proofs/ only prove things. Tests are in the .tests files and in test/.
