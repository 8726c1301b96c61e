# Notes

## Rules that must always hold
1. Every outline and piercing is cut before any outline that surrounds it.
2. Each decoded path returns exactly to its starting point.
3. Apart from fine tips, the machine cuts just what was drawn: every outline and piercing once, and nothing else. `order` changes only the order, and no path, bridge, refusal or message.
4. No piece comes loose. Each keeps its bridges, on straight stretches, and no part of a bridge comes within `clearance` of marked carving.
5. Apart from its bridges, no piece hangs by wood thinner than `least-wood`.
6. A piece that has no room for the required bridges, or can't be held as rules 4 and 5 say, is reported before any file is written.
7. A piece is never refused as a bunch when its bridges have room not to be one.
8. Clearing a piercing never cuts wood outside it, or within `allowance` of its edge. It leaves no loose waste, and no wood that the cutter had room to take.
9. A panel whose carving crosses itself, other than in a fine tip or at one of its corners, gets no file.
10. All of a design's files are saved or none of them, and nothing that was there is overwritten.

## Other rules
- The machine's file format is the one in legacy/cutfile.h, in steps of 0.01 mm.
- Every outline needs its bridges, however small or round it is, so one with no straight stretch is reported.
- An outline is cut in the direction that it's drawn, from its first corner. A shape's first corner is the first of its points that's a corner, for `order nearest` too.
- Repeated points, and points exactly on the line between their neighbours, aren't corners. A point even 0.01 mm off that line is one, and ends a straight stretch.
- A fine tip's 5 mm is in a straight line, and all of the tip has to be that near its end. If its sides last meet between points of the grid, it ends at one of the four around that place. A shape whose first corner was in the tip starts there.
- Tips are only shortened once, so a hairline that forks into two fine tips still touches itself. So does a shape that's nothing but tips.
- A panel's bridges are only looked at once its touches, strips and necks are mended.
- An outline's neck, or the mouth of a bay, is only refused if wood is left on both sides of it. Any chip or shaving over 0.005 mm thick counts as wood, even the one at a bend in a slot as wide as the cutter, and a slot that the cutter clears altogether doesn't. To allow for rounded moves, this is judged again for a cutter that's 0.04 mm wider, and for `least-wood`, again for one as wide as the safe distance.
- A strip or a neck that's refused only for `least-wood` is reported as "too little wood". Each outline, or pair of them, gets one message, and a place with no wood comes before one with too little.
- A carving that crosses itself gets one message, for the first crossing from its first corner. That's reported along with strips and necks, after the panel's other messages. A fine tip may cross any other part of its carving too.
- `bridge-width` may be less than `least-wood`.
- Two bridges on one edge have at least the cutter's width of cut between them.
- A lone bridge goes where it has the most room to either side, of the places that a row of bridges would take, and keeps 0.01 mm further from cuts and carving than it has to, if it can. Several are spread from about that place, or from as soon after it as is best.
- A bunch is measured on the raised stretches, from the start of the first to the end of the last, along the outline and across its starting point too. Exactly a tenth is refused, as "too close together". It's reported along with the outlines that lack room, in the design's order, and an outline that lacks room is only reported for that.
- On a level or upright edge, a raised stretch can reach the last hundredth that the rules allow. On a slope, it and the cut between two are 0.02 mm longer, and it has to be clear both on the drawn edge and with its ends at the nearest hundredths, so an exact fit may be refused there.
- A piercing is cleared in rows, half of `cutter` apart, which stop about a tenth of `cutter` short of its rim, and then round that rim. The cutter stays lowered from one pass to the next if that's no further than its own width and the way is clear.
- A piercing is never "too narrow" if the cutter and the `allowance` fit with 0.06 mm to spare all round, and always is with under 0.01 mm.
- A strip beside a piercing is reported as "no wood" if 0.04 mm or less would be left, as one between outlines is. Half of an odd `cutter` isn't rounded there.
- A stalk in a piercing is always reported as "too little wood", since the cutter doesn't reach it. A bud is any wood beyond it that's over 0.005 mm thicker than a stalk has to be, even at a bend in a thin tip.
- A shape that's inside several piercings is reported with each. "Inside" and "too large" are reported along with strips and necks. "Too narrow" is only looked at once those are mended, along with the bridges and in the design's order.
- A panel's name uses only A to Z, a to z, digits, - and _, and differs from the others by more than case. Within a panel, no setting, outline's name or carving's name may be given twice. Piercings share the outlines' names.
- A line, and so a comment, may end with LF, CR LF or CR. A shape's points can't go on below a comment line that says `outline`, `piercing` or `carving`, since they may have been left behind when a shape was commented out.
- A number that isn't a whole number of hundredths is refused, and never rounded. Further zeros are allowed, so `3.000` is read as 3.
- Reading a design stops at its first mistake. Problems with cutting it are reported for all panels together.
