# justified
Breaks an ordered run of pictures into rows of equal width and nearly equal height, so that a gallery of portraits, landscapes and panoramas has straight edges. You give the pictures' proportions, and get a rectangle for each.

Add it to your program with `stet add DIR gallery/justified`, where DIR is this folder.

```stet
import gallery/justified { Options, Picture }

fn main() {
  pictures = [
    Picture { width: 6000, height: 4000, is_featured: true },
    Picture { width: 4, height: 3 },
    Picture { width: 2, height: 3, keep_with_next: true },
    Picture { width: 2, height: 3 },
    Picture { width: 3, height: 1 },
    Picture { width: 1, height: 1 },
  ]

  gallery = justified.layout(pictures, Options { width: 900, row_height: 200, gap: 10 })
  for place in gallery.rectangles {
    Console.print("{place.width} x {place.height} at ({place.x}, {place.y})")
  }

  Console.print("{gallery.height} high, last row short: {gallery.is_last_row_short}")
}
```
```text
471 x 314 at (0, 0)
419 x 314 at (481, 0)
135 x 203 at (0, 324)
135 x 203 at (145, 324)
610 x 203 at (290, 324)
200 x 200 at (0, 537)
737 high, last row short: true
```
demo/main.stet draws a larger gallery. To see it, run `stet build demo/main.stet -o tmp/demo && tmp/demo > tmp/gallery.svg`.

## What you give
| Field | Meaning |
|-|-|
| `Picture.width`, `height` | Its proportions, in any unit |
| `Picture.is_featured` | Its row aims at the featured height |
| `Picture.keep_with_next` | It shares a row with the next picture. Several marks in a run make a larger group |
| `Options.width` | The container's width |
| `Options.row_height` | The height that rows aim at |
| `Options.gap` | The space between pictures and between rows, 0 by default. There's none around the edges |
| `Options.featured_height` | The height that a row with a featured picture aims at. It can't be below `row_height`, and by default is half as tall again, rounded up |
| `Options.match_last_row` | Gives a short last row the height of the row above it, as described below. It's off by default |

Sizes are whole numbers from 1 to 2³¹ − 1, and the gap may be 0. Building a Picture or Options from anything else panics, as does a featured height below the row height. So check a size that comes from outside with `Pixels.of(n)`, or a gap with `Gap.of(n)`, which return none for a bad one, and compare the two heights yourself.

`layout` fails with `GroupTooWide { first }` if a group can't fit in a row even at a pixel for each picture, and with `TooTall` if the gallery's height wouldn't fit in an Int.

Featuring is an aim and not a promise. Straying least comes first, so featuring a picture can leave it unchanged, or rarely shrink it. Take a square, a featured 2:3 and a 4:1, in 900 pixels at a row height of 200: featuring the 4:1 as well takes it from 200 high to 159. With `match_last_row`, featuring a picture can also shrink it by costing its row the match. In 320 pixels with a featured height of 220, a 3:4 below a 4:3 goes from 240 high to 220.

## Matching the last row
A short last row stays at its target, while the rows above it are scaled to fit, so like pictures change size at the bottom. With `match_last_row`, it takes the height that the row above is drawn at.

```stet
import gallery/justified { Options, Picture }

fn main() {
  squares = List.filled(4, Picture { width: 1, height: 1 })
  for match_last_row in [false, true] {
    options = Options { width: 650, row_height: 200, gap: 10, match_last_row }
    gallery = justified.layout(squares, options)
    Console.print("{gallery.rectangles.map(place => place.height)}, {gallery.height} high")
  }
}
```
```text
[210, 210, 210, 200], 420 high
[210, 210, 210, 210], 430 high
```
The row stays on the left, is still reported as short, and still counts as not straying. The gallery's height goes by its new height. No break changes, and no other rectangle.

Like pictures stand in columns. If a matched row has fewer pictures than the row above, and every one has exactly the proportions of the picture at its place there, each takes that picture's x and width. The unit doesn't matter, so 6000 by 4000 lines up under 3 by 2. That holds even if the row above is exactly at `row_height`. Any other matched row is rounded like any short row.

The last row is left as it would be without the option if:
- it isn't short, or there's no row above it;
- it or the row above has a featured picture;
- the row above is under four fifths of `row_height`, or over five quarters of it. A row exactly at either limit is matched;
- it wouldn't be short at the new height;
- in a growing gallery, the row above has settled, since a bookmark doesn't tell that row's height. **So the option does nothing with `open_rows: 1`.** With more, this only happens after a bookmark, while the pictures added since make just one row.

## A gallery that grows
Calling `layout` again with more pictures can move rows that the visitor has already seen. A `GrowingGallery` takes its pictures in batches, and only moves its open rows, which are the last two. For another number, write `GrowingGallery.new(options, open_rows: 3)`.

```stet
import gallery/justified { GrowingGallery, Options, Picture, Rectangle }

fn draw(position: Int, place: Rectangle, state: Str) {
  Console.print("{position}: {place.width} x {place.height} at ({place.x}, {place.y}), {state}")
}

fn main() {
  square = Picture { width: 1, height: 1 }
  wide = Picture { width: 2, height: 1 }
  var gallery = GrowingGallery.new(Options { width: 610, row_height: 200, gap: 10 })

  // Each batch is what loads as the visitor nears the bottom.
  batches: List<List<Picture>> = [[wide, square, square, wide, square], [wide, wide, square]]
  for batch in batches {
    growth = gallery.add(batch)
    for at, place in growth.settled { draw(growth.first + at, place, "settled") }
    for at, place in growth.open { draw(growth.first + growth.settled.size + at, place, "open") }
    Console.print("{growth.height} high, last row short: {growth.is_last_row_short}")
  }
}
```
```text
0: 400 x 200 at (0, 0), settled
1: 200 x 200 at (410, 0), settled
2: 200 x 200 at (0, 210), open
3: 400 x 200 at (210, 210), open
4: 200 x 200 at (0, 420), open
620 high, last row short: true
2: 200 x 200 at (0, 210), settled
3: 400 x 200 at (210, 210), settled
4: 200 x 200 at (0, 420), open
5: 400 x 200 at (210, 420), open
6: 400 x 200 at (0, 630), open
7: 200 x 200 at (410, 630), open
830 high, last row short: false
```
`add` lays out the open rows' pictures and the batch just as `layout` would, one gap below the settled rows, except that with one open row it ignores `match_last_row`. Then all but the open rows settle for good. Marks work across batches, and an empty batch changes nothing. Positions count from 0, and they and the coordinates are those of the whole gallery.

| Field | Meaning |
|-|-|
| `Growth.first` | The position of the first picture that the answer covers, which is the number settled before |
| `Growth.settled` | The rectangles that have just settled. Each is given once, in order, and never moves |
| `Growth.open` | The rectangles after those, which replace the open ones that you had. They're final if nothing more comes |
| `Growth.height`, `is_last_row_short` | Those of the whole gallery |

`add` fails as `layout` does, judged on the whole gallery, and then leaves the gallery as it was. A long run of marks can make it refuse every later batch: see "A gallery can get stuck". Less than 1 open row panics like a bad size, so check a number from outside with `OpenRows.of(n)`. A batch's time, and the memory kept, depend only on the batch and the open rows. Adding 30 squares takes about 4 µs.

**A change of width means beginning again,** with a new gallery and the first picture. So does a change to any other option. Old bookmarks are no use then, and they don't record the options, so `resume` can't tell.

### Bookmarks
A server can forget its gallery between pages. A `Bookmark` is two whole numbers: how many pictures are settled, and the bottom of the last settled row. Resume from it with the same options and open rows, and add the pictures from that position on. The open pictures may come again alone or at the head of the next batch, and the rectangles are those of a gallery that was never interrupted.

```stet
import gallery/justified { Bookmark, GrowingGallery, Options, Picture }

const options = Options { width: 620, row_height: 200, gap: 10 }

// Answers a browser that sends its last bookmark, and wants the album up to this position.
fn serve_page(album: [Picture], bookmark: Bookmark, end: Int) -> Bookmark? {
  var gallery = GrowingGallery.resume(bookmark, options) catch _ { return none }

  // A bookmark that's well formed can still be past the end of this album.
  if not (bookmark.settled_count <= end <= album.size) { return none }

  growth = gallery.add(album[bookmark.settled_count..end])
  Console.print("from {growth.first}: {growth.settled.size} settled, {growth.open.size} open")
  gallery.bookmark()
}

fn main() {
  album = List.filled(10, Picture { width: 1, height: 1 })
  var bookmark = Bookmark { settled_count: 0, bottom: 0 }
  for end in [7, 10] {
    bookmark = serve_page(album, bookmark, end) else return
    Console.print("bookmark ({bookmark.settled_count}, {bookmark.bottom})")
  }

  forged = Bookmark { settled_count: 3, bottom: 0 }
  if serve_page(album, forged, 10) is none { Console.print("(3, 0) is refused") }
}
```
```text
from 0: 3 settled, 4 open
bookmark (3, 200)
from 3: 3 settled, 4 open
bookmark (6, 410)
(3, 0) is refused
```
A Bookmark can hold any numbers. `resume` fails with `BadBookmark` if either is negative, if just one is 0, or if the count is above 10¹⁵. Until a resumed gallery has pictures, its height is the bookmark's bottom, and its last row isn't short.

### A gallery can get stuck
**If the last picture is kept with the next, and its group has no room for one more, every later batch that has pictures is refused** with `GroupTooWide`. The batch that filled the group is accepted with no warning, since a mark on the last picture is ignored until another arrives. At 320 wide with a gap of 10, that takes 30 marked pictures in a run.

The way out is to resume from the bookmark, and add the open pictures again with the last one's mark cleared. No settled picture moves.

```stet
import gallery/justified { GroupTooWide, GrowingGallery, Options, Picture }

fn main() {
  options = Options { width: 320, row_height: 200, gap: 10 }
  square = Picture { width: 1, height: 1 }
  var album = List.filled(30, Picture { ..square, keep_with_next: true })
  var gallery = GrowingGallery.new(options)
  _ = gallery.add(album)

  growth = gallery.add([square]) catch GroupTooWide { first } {
    Console.print("stuck on the group at {first}")
    bookmark = gallery.bookmark()
    gallery = GrowingGallery.resume(bookmark, options)
    album[album.size - 1].keep_with_next = false
    gallery.add(album[bookmark.settled_count..] + [square])
  }

  Console.print("{growth.open.size} open, {growth.height} high")
}
```
```text
stuck on the group at 0
31 open, 211 high
```

## How the rows are chosen
A row's exact height is the one at which its pictures and gaps fill the container. The row strays by `height / target + target / height − 2`, so half the target is as bad as double. The breaks are those with the least total over the whole gallery, which means that adding a picture at the end can change earlier rows. Totals within 10⁻⁹ of each other count as a tie, and then the breaks whose earlier rows hold fewer pictures win.

**There's a limit to recognizing a tie,** since each row's straying is worked out in floats, and their errors add up. Only the rows in which the two sets of breaks differ count toward it.

| If those rows are | Equal totals are a tie across at least |
|-|-|
| within a tenth of their targets | ten million pictures |
| between half and double their targets | a million pictures |
| at most k times too tall or too low | 500,000 / k pictures |

Past that, either set may win. So may either if several near ties within those rows, of under 10⁻⁹ each, add up to more than 10⁻⁹.

A last row that would have to grow to fill the container stays at its target, unless it's matched to the row above. Either way it lines up on the left, and counts as not straying. If it's too wide, it shrinks to fit like any other row. One that's within half a pixel of the edge counts as full.

The time grows with the number of pictures times the number that fit in a row at `row_height`. A million pictures at six to a row take about 0.2 s, and at 200 to a row about 2.5 s. A container so wide that 80,000 share one row takes about 25 s.

## What's proved
### Every layout
- Every row but a short last one is exactly the container's width, gaps included.
- Each picture has one rectangle, in reading order. Those in a row have the same top and height, and the gaps are exact. None overlaps another or leaves the container.
- Each rectangle is at least a pixel each way, and moving one of its sides by at most a pixel would make its proportions exact.
- Pictures that belong together share a row.
- The last row is short exactly when its pictures, at the target height and before rounding, stop over half a pixel from the edge. Each picture counts as at least a pixel wide.
- A full last row is never taller than its target.
- A short last row is exactly as tall as the row above, if `match_last_row` is on and none of its exceptions applies. Otherwise it's exactly at its target.
- A matched row that repeats the start of a longer row above it has exactly those pictures' x and widths.
- `is_last_row_short` and `height` are true to the rectangles.

### `layout`
- It always ends, and never panics.
- It fails with `GroupTooWide` exactly when some group can't fit, and names the last such group.
- It can only fail with `TooTall` on huge sizes: the sum of `picture.height × options.width + gap` over all the pictures has to be above 2⁶².
- If it succeeds both with and without `match_last_row`, the two layouts have the same breaks, agree on whether the last row is short, and differ in no rectangle outside a short last row.

### The choice of breaks
- In a gallery of up to ten million pictures, no other breaks stray less, by more than 10⁻⁹ for each of their rows. A row with a featured picture is measured against the featured height.
- If a gallery of up to a million pictures can be broken so that it strays by at most 0.005 in all, then every row but the last is within a tenth of its target.

Both have these limits:
- They go by exact heights, and not by those that are drawn. A picture that would be under a pixel wide is drawn a whole pixel wide, so a row with many of those is drawn lower.
- They don't compare with breaks that squeeze a row to under a millionth of its target, unless that row is a single picture or group.
- Each row's straying is worked out in floats, and rounded down to a multiple of 10⁻¹⁷. rules/straying.stet has the definitions.

### A growing gallery
- A batch places the open rows' pictures and its own exactly as `layout` would, one gap below the settled rows. So the breaks are the best for those pictures, though not always for the whole gallery.
- Then all but the open rows settle. A settled picture is never given again, and only the open rows' pictures are kept.
- After any run of batches from the top, the settled rectangles and the latest open ones together keep the rules under "Every layout".
- A batch is only refused if `layout` would refuse those pictures, if the whole height wouldn't fit in an Int, or if the gallery would have over 2⁵⁶ pictures, which counts as `TooTall`. A group that's too wide is named by its position in the whole gallery. A refusal changes nothing.
- `resume` refuses exactly the bookmarks that are listed above. Neither it nor `add` ever panics, whatever the bookmark.
- A resumed gallery answers just as the unbroken one would, if it has the same options and open rows, and gets the open pictures at the head of its first batch. Once that batch is accepted, the two are the same gallery.

These don't promise that a short last row gets its match, since the row above may have settled. With one open row, a batch is laid out with `match_last_row` off. With more, it's only tested that the row above is still open.

## What's checked as it runs
A size that's out of range, or a featured height below the row height, panics where the Picture or Options is built. So does less than 1 open row, where a growing gallery is begun. Tests try each field just inside and outside its limits.

## What's only tested
- That no other breaks stray less by the formula above, worked out separately, and with squeezed rows allowed. Tests compare the breaks with every possible set for up to 10 pictures, and with a search of every possible row for 100 ordinary pictures and for 40 of any shapes and heights. No test has over a million pictures.
- That of two sets of breaks that tie, the one with fewer pictures in earlier rows wins. It's proved for each row by itself, taking the rows after it as chosen. Tests compare galleries of over 1,200 rows with a model that has no floats, and settle one tie across a million pictures. The limits on recognizing a tie are worked out by hand.
- That featuring a picture never lowers its row's exact height, if no other picture is featured and the picture isn't in the last row before or after.
- That a full row's height is the whole number nearest its exact one at which the proportions can be kept, for rows of ordinary sizes. The exact height is a float, so one near 2⁵³ pixels can be further off.
- That a short last row's widths are the nearest whole numbers, unless those would reach the edge, and that a matched row's are rounded the same way if it doesn't take the columns above it.
- That with two or more open rows, a gallery that's grown from the top never has a short last row just below a settled one, and so always gets its match. Tests compare random galleries with a model that looks at every row.
- That in a growing gallery too, `match_last_row` changes nothing outside a short last row. It's proved for `layout`, which each batch uses, but not for a run of batches.
- That in a million ordinary pictures, nine rows in ten are within a tenth of their target (test/large.stet).
- That an empty batch changes nothing, and that open pictures which come again alone after a bookmark get the same rectangles. Both rest on a gallery's last rows being laid out the same by themselves. Tests resume before every batch of random galleries, ties included, and also compare the reasons for refusals.
- That the last batches of a million pictures are about as quick as the first (test/growing.stet).
- That the examples above print what's shown, and that `stet add` has no warning about the package (test/add.sh).
