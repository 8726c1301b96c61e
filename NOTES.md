# Notes

## Open questions
- **Should a bunch be refused when the same bridges could be placed apart?** Here it is, since the bunch is judged on the bridges as they're spread, and spreading only looks at the closest two. If two have to be side by side anyway, it may pass over a distant place. A frame with six places close together and one far off can be refused for 5 bridges, and accepted for 4 or 6. Spreading could prefer the distant place.

## Rules that must always hold
1. Every inner outline is cut before the outline that surrounds it.
2. Each decoded outline returns exactly to its starting point.
3. A piece with no room for the required bridges is reported before any file is written.
4. The machine cuts what I drew: every outline once, and nothing else.
5. No piece comes loose: each keeps its bridges, on straight stretches and away from marked carving.
6. I get all of a design's files or none of them, and nothing that I had is overwritten.
7. Apart from its bridges, no piece hangs by wood thinner than `least-wood`.
8. No part of a bridge comes within `clearance` of marked carving.
9. A piece that can't be held in these ways is reported before any file is written.

## Other rules
- The machine's file format is the one in legacy/cutfile.h, in steps of 0.01 mm.
- Every outline needs its bridges, however small or round it is, so a hole with no straight stretch is reported.
- Outlines are cut deepest first, and those at one depth in the design's order. Each is cut in the direction that it's drawn, from its first corner.
- Repeated points, and points exactly on the line between their neighbours, aren't corners. A point even 0.01 mm off that line is one, and ends a straight stretch.
- A panel is refused if an outline touches itself, or if two outlines are no more than the safe distance apart (README.md). Its bridges are only looked at once that's mended.
- It's also refused if the cutter would cut through an outline's neck, or close the mouth of a bay, with wood left on both sides. Any chip or shaving over 0.005 mm thick counts as wood, even the one at a bend in a slot as wide as the cutter, and a slot that the cutter clears altogether doesn't. To allow for rounded moves, this is judged again for a cutter that's 0.04 mm wider, and for `least-wood`, again for one as wide as the safe distance.
- A strip or a neck that's refused only for `least-wood` is reported as "too little wood". Each outline, or pair of them, gets one message, and a place with no wood comes before one with too little.
- `bridge-width` may be less than `least-wood`.
- Bridges are spread so that the closest two are as far apart along the outline as their possible places allow. Two on one edge have at least the cutter's width of cut between them.
- A bunch is judged on the raised stretches that the spreading chooses, from the start of the first to the end of the last, along the outline and across its starting point too. Exactly a tenth is refused, as "too close together". It's reported along with the outlines that lack room, in the design's order, and an outline that lacks room is only reported for that.
- Room for a bridge is judged with a few hundredths of a millimetre to spare, so an exact fit may be refused.
- A panel's name uses only A to Z, a to z, digits, - and _, and differs from the others by more than case. Within a panel, no setting, outline's name or carving's name may be given twice.
- A line, and so a comment, may end with LF, CR LF or CR. A shape's points can't go on below a comment line that says `outline` or `carving`, since they may have been left behind when a shape was commented out.
- A number with more than two decimal places is refused, and never rounded.
- Reading a design stops at its first mistake. Problems with cutting it are reported for all panels together.
