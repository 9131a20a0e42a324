# Notes

## Open questions about the spec
- **How does a featured picture get "more room" among rows of "nearly equal height"?** A picture keeps its proportions and sits in one row, so it can only grow if its row does. A row with a featured picture therefore aims at a taller target, and its neighbors grow with it. That's an aim and not a promise: a featured panorama can't be wider than the container.
- **May featuring a picture make it smaller?** It can if another is featured too, since the two may then share a row. Take a square, a featured 2:3 and a 4:1, in 900 pixels at a row height of 200. Featuring the 4:1 as well takes it from 200 high to 159. The alternative is to put featured pictures' sizes ahead of straying least.
- **What does "stray least overall" measure?** Here, ratios and not pixels, so that half the target is as bad as double. With squared pixels, one row of a thousand specks would cost less than a few hundred good rows.
- **Should straying go by the heights that are drawn?** Here it goes by exact heights. They only differ by more than rounding if pictures would be under a pixel wide. 400 pictures of 1:1000 and ten squares, in 1000 pixels at a row height of 200, get a first row 121 high, where other breaks would have every row at 200.
- **What is "within a pixel"?** Here, that moving one side of the rectangle by at most a pixel would make its proportions exact. It can't always be the width: a 10:1 panorama alone in 1005 pixels is 100 or 101 high, and so 5 pixels from its exact width.
- **Is a gallery refused only if no breaks at all could lay it out?** Not quite. `TooTall` goes by the breaks that stray least, and doesn't look for worse ones that would be shorter. That takes a gallery 2⁶³ pixels tall. The alternative is to crush some rows.
- **Does one very long row have to be fast?** The time grows with the square of a row's pictures: 0.4 s for 10,000, and 19 s for 80,000. A filmstrip of that size would need another kind of search.

## Rules that must always hold
1. Every full row, gaps included, is exactly as wide as the container.
2. Every picture appears once, in the order that I gave, and none overlaps another or leaves the container.
3. No picture is stretched or squashed by more than a pixel, or shrunk to nothing.
4. Pictures that I marked as belonging together share a row.
5. The last row is never blown up to fill, and I'm told truthfully whether it was left short.
6. No other row breaks would stray less from the target, which is taller for a row with a featured picture.
7. My gallery is only refused if a group can't fit in a row, or its best breaks make it too tall to measure.

## Other rules
- Of two sets of breaks that stray equally, the one whose earlier rows hold fewer pictures wins.
- A mark that keeps the last picture with the next one is ignored, so that any page of a longer gallery can be laid out.
- If several groups are too wide, the failure names the last of them.
- In a short last row, each width is rounded to the nearest pixel. If that would reach the edge, the row's total is rounded instead.
- An empty gallery has no rectangles, a height of 0 and no short row.
