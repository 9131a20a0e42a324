# justified
Breaks an ordered run of pictures into rows of equal width and nearly equal height, so that a gallery of portraits, landscapes and panoramas has straight edges. You give the pictures' proportions, and get a rectangle for each.

Add it to your program with `stet add DIR gallery/justified`, where DIR is this folder.

```stet
import gallery/justified { Options, Picture }

fn main() {
  pictures = [
    Picture { width: 6000, height: 4000, is_featured: true },
    Picture { width: 4, height: 3 },
    Picture { width: 2, height: 3, keep_with_next: true },
    Picture { width: 2, height: 3 },
    Picture { width: 3, height: 1 },
    Picture { width: 1, height: 1 },
  ]

  gallery = justified.layout(pictures, Options { width: 900, row_height: 200, gap: 10 })
  for place in gallery.rectangles {
    Console.print("{place.width} x {place.height} at ({place.x}, {place.y})")
  }

  Console.print("{gallery.height} high, last row short: {gallery.is_last_row_short}")
}
```
```text
471 x 314 at (0, 0)
419 x 314 at (481, 0)
135 x 203 at (0, 324)
135 x 203 at (145, 324)
610 x 203 at (290, 324)
200 x 200 at (0, 537)
737 high, last row short: true
```
demo/main.stet draws a larger gallery. To see it, run `stet build demo/main.stet -o tmp/demo && tmp/demo > tmp/gallery.svg`.

## What you give
| Field | Meaning |
|-|-|
| `Picture.width`, `height` | Its proportions, in any unit |
| `Picture.is_featured` | Its row aims at the featured height |
| `Picture.keep_with_next` | It shares a row with the next picture. Several marks in a run make a larger group |
| `Options.width` | The container's width |
| `Options.row_height` | The height that rows aim at |
| `Options.gap` | The space between pictures and between rows, 0 by default. There's none around the edges |
| `Options.featured_height` | The height that a row with a featured picture aims at. It can't be below `row_height`, and by default is half as tall again, rounded up |

Sizes are whole numbers from 1 to 2³¹ − 1, and the gap may be 0. Building a Picture or Options from anything else panics, as does a featured height below the row height. So check a size that comes from outside with `Pixels.of(n)`, or a gap with `Gap.of(n)`, which return none for a bad one, and compare the two heights yourself.

`layout` fails with `GroupTooWide { first }` if a group can't fit in a row even at a pixel for each picture, and with `TooTall` if the gallery's height wouldn't fit in an Int.

## How the rows are chosen
A row's exact height is the one at which its pictures and gaps fill the container. The row strays by `height / target + target / height − 2`, so half the target is as bad as double. The breaks are those with the least total over the whole gallery, which means that adding a picture at the end can change earlier rows. Totals within 10⁻⁹ of each other count as a tie.

A last row that would have to grow to fill the container stays at its target, lines up on the left, and counts as not straying. If it's too wide, it shrinks to fit like any other row. One that's within half a pixel of the edge counts as full.

The time grows with the number of pictures times the number that fit in a row at `row_height`. A million pictures at six to a row take about 0.2 s, and at 200 to a row about 2 s. A container so wide that 80,000 share one row takes about 20 s.

## What's proved
For every gallery that's laid out:
- Every row but a short last one is exactly the container's width, gaps included.
- Each picture has one rectangle, in reading order. Those in a row have the same top and height, and the gaps are exact. None overlaps another or leaves the container.
- Each rectangle is at least a pixel each way, and moving one of its sides by at most a pixel would make its proportions exact.
- Pictures that belong together share a row.
- The last row is short exactly when its pictures, at the target height and before rounding, stop over half a pixel from the edge. Each counts as at least a pixel wide, and is measured to 2⁻³² of one.
- The last row is never taller than its target, and is exactly at it if it's short. `is_last_row_short` and `height` are true to the rectangles.

`layout` always ends, and never panics. It fails with `GroupTooWide` exactly when some group can't fit, and names the last such group. It only fails with `TooTall` if the pictures' given heights times the container's width, plus a gap for each, add up to over 2⁶².

About the choice of breaks:
- No other breaks stray less than a layout's, by more than 10⁻⁹ for each of their rows. Every row with a featured picture is measured against the featured height.
- So if a gallery of up to a million pictures has any breaks that stray by at most 0.005 in all, each row but the last has an exact height within a tenth of its own target.

Where those two stop:
- They go by exact heights. A picture that would be under a pixel wide is drawn a whole pixel wide, so a row with many of those is drawn lower than its exact height.
- The first is for galleries of up to ten million pictures.
- The other breaks don't include those that squeeze a row to under a millionth of its target, when that row has a place where it could be broken.
- A row's straying is worked out in floats, and rounded down to a trillionth. Only the adding up of rows is exact. straying.stet has the definitions.

## What's checked as it runs
A size that's out of range, or a featured height below the row height, panics where the Picture or Options is built. Tests try each field just inside and outside its limits.

## What's only tested
- That no other breaks stray less by the formula above, worked out separately, and with squeezed rows allowed. Tests compare the breaks with every possible set for up to 10 pictures, and with a search of every possible row for 100 ordinary pictures and for 40 of any shapes and heights. No test has over a million pictures.
- That of two sets of breaks that tie, the one with fewer pictures in earlier rows wins. It's proved for each row by itself, taking the rows after it as chosen.
- That featuring a picture never lowers its row, if no other picture is featured and that isn't the last row before or after.
- That a full row's height is the whole number nearest its exact one at which the proportions can be kept, for rows of ordinary sizes. The exact height is a float, so one near 2⁵³ pixels can be further off.
- That a short last row's widths are the nearest whole numbers, unless those would reach the edge.
- That in a million ordinary pictures, nine rows in ten are within a tenth of their target (test/large.stet).
- That the example above prints what's shown, and that `stet add` has no warning about the package (test/add.sh).
