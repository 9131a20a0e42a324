# Reviews

## 2027-01-06, after `match_last_row`
**No bug found.** All of this went through a separate program that imports the package.

- 40,000 random galleries, with the option off and on, against a model in exact fractions: ordinary photos, many ties, tiny containers, slivers, and sizes up to 2³¹ − 1. Refusals, short rows, matched heights and their nearest widths all agreed. So did the breaks, except in 12 galleries of extreme sizes. I looked at two of those, which were off by under 10⁻⁷ in a total above 10⁸. That's the floats' rounding that README.md names.
- 30,000 growing galleries, with an empty batch after each batch, and resumed before each batch with the open pictures alone and at its head. Every answer was the unbroken gallery's. With two or more open rows, no match was missed.
- Sending the open pictures again one at a time, which README.md doesn't promise. It gave other rectangles once, at extreme sizes, and never in 150,000 galleries of ordinary photos.
- Featuring one picture, in 150,000 galleries of ordinary photos. It never shrank.
- The ticket's seven cases, README.md's examples, the demo, and bookmarks at the ends of their ranges.
- A million photos, ties, featured pictures or long groups took 0.1 to 0.4 s. Long rows slow down as README.md says: a million slivers at 1,600 to a row took 25 s.

### For the owner to decide
The package does each of these on purpose, but they could hurt a user. The row height is 200.

1. **With one open row, `match_last_row` is silently ignored.** Add five squares to a growing gallery that's 650 wide, with a gap of 10. The first three are 210 high and the last two are 200, where `layout` makes all five 210. The ticket gives no such exception. This is the open question in NOTES.md.
2. **A growing gallery can get stuck for good.** At 320 wide with a gap of 10, add 30 squares that are each kept with the next. They're accepted, and drawn 1 by 1. Every later batch that has pictures is then refused with `GroupTooWide { first: 0 }`, even one unmarked square. NOTES.md has this rule, but README.md doesn't warn of it.
3. **A matched row's columns still don't quite line up,** which was one of the ticket's aims. At 1797 wide with no gap, 27 pictures of 2:3 make two rows, both 193 high. The first mixes widths of 128 and 129, and the second is all 129, so its last picture ends 8 pixels further right than the one above it. Among matched galleries of like photos, 600 to 2000 wide, 65% were off by a pixel or more, and 7% by three or more. The ticket asks for this rounding.
