# Reviews

## 2027-01-06, after `match_last_row`
**No bug found.** All of this went through a separate program that imports the package.

- 40,000 random galleries, with the option off and on, against a model in exact fractions: ordinary photos, many ties, tiny containers, slivers, and sizes up to 2³¹ − 1. Refusals, short rows, matched heights and their nearest widths all agreed. So did the breaks, except in 12 galleries of extreme sizes. I looked at two of those, which were off by under 10⁻⁷ in a total above 10⁸. That's the floats' rounding that README.md names.
- 30,000 growing galleries, with an empty batch after each batch, and resumed before each batch with the open pictures alone and at its head. Every answer was the unbroken gallery's. With two or more open rows, no match was missed.
- Sending the open pictures again one at a time, which README.md doesn't promise. It gave other rectangles once, at extreme sizes, and never in 150,000 galleries of ordinary photos.
- Featuring one picture, in 150,000 galleries of ordinary photos. It never shrank.
- The ticket's seven cases, README.md's examples, the demo, and bookmarks at the ends of their ranges.
- A million photos, ties, featured pictures or long groups took 0.1 to 0.4 s. Long rows slow down as README.md says: a million slivers at 1,600 to a row took 25 s.

### For the owner to decide
The package does each of these on purpose, but they could hurt a user. The row height is 200.

1. **With one open row, `match_last_row` is silently ignored.** Add five squares to a growing gallery that's 650 wide, with a gap of 10. The first three are 210 high and the last two are 200, where `layout` makes all five 210. The ticket gives no such exception. This is the open question in NOTES.md.
2. **A growing gallery can get stuck for good.** At 320 wide with a gap of 10, add 30 squares that are each kept with the next. They're accepted, and drawn 1 by 1. Every later batch that has pictures is then refused with `GroupTooWide { first: 0 }`, even one unmarked square. NOTES.md has this rule, but README.md doesn't warn of it.
3. **A matched row's columns still don't quite line up,** which was one of the ticket's aims. At 1797 wide with no gap, 27 pictures of 2:3 make two rows, both 193 high. The first mixes widths of 128 and 129, and the second is all 129, so its last picture ends 8 pixels further right than the one above it. Among matched galleries of like photos, 600 to 2000 wide, 65% were off by a pixel or more, and 7% by three or more. The ticket asks for this rounding.

## 2027-01-06, a second look
**One small bug found.** This went where the review above didn't, again through a separate program that imports the package.

- Long galleries against a model in exact fractions. 40 random ones of 3,000 photos, with groups and featured pictures, all agreed. 94 that repeat a few shapes for 1,200 rows were picked to have ties, and 44 of those didn't agree. That's the bug below.
- The JavaScript and WebAssembly builds against the native one, on 20,000 whole and growing galleries, with extreme sizes, bookmarks and open rows. Every answer was the same.
- Multiplying each picture's sides by up to 70 million, in 20,000 galleries. No rectangle changed.
- Featuring one picture near the end, in 360,000 galleries, with `match_last_row` off and on and with several featured heights.
- Memory: 200 growing galleries that had each taken a batch of 200,000 pictures fit in 26 MB together. A copy of a gallery grows apart from the original.
- A million pictures with a huge featured height, a wide gap, groups of over 1,000, slivers between panoramas, or tall screenshots each took under a second. Adding a million one at a time took 1 s, or 7 s with ten open rows.

### Bugs
1. **In a gallery of over a thousand rows, a tie can go to the breaks with more pictures in an earlier row.** It does little harm, since the breaks still stray least and the rectangles are sound.
   - **Input:** `layout` at 1024 wide, with a row height of 240 and no gap. Repeat 2:3, 3:2, 2:3, 4:3 1,002 times, and then add a 2:3 and a 64:15, which makes 4,010 pictures.
   - **Right answer:** 1,001 rows of four, then a row of five, then the 64:15 alone. The first picture is 164 by 246. Any four of these in a run have the same total width, so moving the row of five to the top leaves the total straying exactly the same. NOTES.md says that of two such sets of breaks, "the one whose earlier rows hold fewer pictures wins", and README.md says so too.
   - **What it did:** the row of five comes first, then 1,001 rows of four, then the 64:15. The first picture is 141 by 212. With 1,001 repeats the answer is right. With 1,200, the row of five begins at position 792, and should begin at 4796.

### For the owner to decide
The three above still stand. Here's one more, which follows from the ticket's exception for featured pictures.

4. **With `match_last_row`, featuring a picture can shrink it even though no other is featured.** At 320 wide, with a row height of 200, a featured height of 220 and no gap, take a 4:3 and a 3:4. The 3:4 is matched at 180 by 240. Featured, it loses its match and is 165 by 220. README.md warns that featuring can rarely shrink a picture, but NOTES.md gives only the case where another is featured too. At that featured height, it happened in about 2% of my trials that featured one of the last four pictures. I never saw it at the default featured height.
