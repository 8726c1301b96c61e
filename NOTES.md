# Notes

## Open questions
- **Which file format does the real machine read?** The spec gives none, so legacy/cutfile.h defines one, in steps of 0.01 mm. Try a file on scrap wood first.
- **How do designs arrive?** The spec doesn't say, so they're text files of polygons (README.md). An outline is the path of the cutter's centre, and isn't offset.
- **How many bridges are required, and how far from carving?** Each panel may say. The defaults are guesses: 2 bridges of 3 mm, a 3 mm cutter, and 5 mm from carving.
- **May a small or round piece go without bridges?** Here it may not. Every outline needs at least one, so a hole with no straight stretch is reported.

## Rules that must always hold
1. Every inner outline is cut before the outline that surrounds it.
2. Each decoded outline returns exactly to its starting point.
3. A piece with no room for the required bridges is reported before any file is written.
4. The machine cuts what I drew: every outline once, and nothing else.
5. No piece comes loose: each keeps its bridges, on straight stretches and away from marked carving.
6. I get all of a design's files or none of them, and nothing that I had is overwritten.
