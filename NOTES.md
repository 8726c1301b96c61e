# Notes

## Open questions
- **Which file format does the real machine read?** The spec gives none, so legacy/cutfile.h defines one, in steps of 0.01 mm. Try a file on scrap wood first.
- **How do designs arrive?** The spec doesn't say, so they're text files of polygons (README.md). An outline is the path of the cutter's centre, and isn't offset.
- **How many bridges are required, and how far from carving?** Each panel may say. The defaults are guesses: 2 bridges of 3 mm, a 3 mm cutter, and 5 mm from carving.
- **May a small or round piece go without bridges?** Here it may not. Every outline needs at least one, so a hole with no straight stretch is reported.
- **May a tiny chip come away?** Here it may not, so even a bend in a slot as wide as the cutter is refused for the chip that it leaves.
- **Where does the board end?** A design doesn't say, so there's taken to be wood all round every outline. If the board's corner is at 0,0, a bridge on an edge along x = 0 or y = 0 holds on to nothing.

## Rules that must always hold
1. Every inner outline is cut before the outline that surrounds it.
2. Each decoded outline returns exactly to its starting point.
3. A piece with no room for the required bridges is reported before any file is written.
4. The machine cuts what I drew: every outline once, and nothing else.
5. No piece comes loose: each keeps its bridges, on straight stretches and away from marked carving.
6. I get all of a design's files or none of them, and nothing that I had is overwritten.
7. Apart from its bridges, no piece hangs by wood thinner than `least-wood`.
8. No part of a bridge comes within `clearance` of marked carving.
9. A piece that can't be held in these ways is reported before any file is written.

## Other rules
- Outlines are cut deepest first, and those at one depth in the design's order. Each is cut in the direction that it's drawn, from its first corner.
- Repeated points, and points exactly on the line between their neighbours, aren't corners. A point even 0.01 mm off that line is one, and ends a straight stretch.
- A panel is refused if an outline touches itself, or if two outlines are no more than the safe distance apart (README.md). Its bridges are only looked at once that's mended.
- It's also refused if the cutter would cut through an outline's neck, or close the mouth of a bay, with wood left on both sides. Any chip or shaving over 0.005 mm thick counts as wood, and a slot that the cutter clears altogether doesn't. To allow for rounded moves, this is judged again for a cutter that's 0.04 mm wider, and for `least-wood`, again for one as wide as the safe distance.
- A strip or a neck that's refused only for `least-wood` is reported as "too little wood". Each outline, or pair of them, gets one message, and a place with no wood comes before one with too little.
- `bridge-width` may be less than `least-wood`.
- Bridges are spread so that the closest two are as far apart along the outline as their possible places allow. Two on one edge have at least the cutter's width of cut between them.
- A bunch is judged on the raised stretches that the spreading chooses, from the start of the first to the end of the last, along the outline and across its starting point too. Exactly a tenth is refused, as "too close together". It's reported along with the outlines that lack room, in the design's order, and an outline that lacks room is only reported for that.
- Room for a bridge is judged with a few hundredths of a millimetre to spare, so an exact fit may be refused.
- A panel's name uses only A to Z, a to z, digits, - and _, and differs from the others by more than case. Within a panel, no setting, outline's name or carving's name may be given twice.
- A comment runs from a word that begins with # to the end of its line, which may be LF, CR LF or CR. A shape's points can't go on below a comment line that says `outline` or `carving`, since they may have been left behind when a shape was commented out.
- A number with more than two decimal places is refused, and never rounded.
- Reading a design stops at its first mistake. Problems with cutting it are reported for all panels together.
