# Notes

## Open questions about the spec
None.

## Rules that must always hold
1. The chart never shows more water than was sounded.
2. A place that nobody surveyed is never given a depth.
3. The file is never larger than its budget.
4. A boat that's named in no list can get through the chart at its full beam and draft. A boat that's named is in just one list, and it's the right one: too deep if the survey stops its draft at a beam of 1, too wide if the survey only stops it at its own beam, and lost if only the chart stops it.
5. Nothing is spent on cosmetic detail while any boat is lost, and later detail never closes a boat's passage.
6. A file that was damaged on the way is refused, and no file can crash the program that reads it.
7. An older decoder never misreads a file that was made for wide boats. It needn't read the file, so long as it refuses it.
8. No shoal is skipped: a cell of a coarser grid is never deeper than any depth in its square.
9. Making a coarser grid leaves the given one as it was.
10. A partly surveyed square of a coarser grid is unknown, with no exception.
11. No other boat on the list can cost the first boat in README.md's order its passage.
12. A larger budget never loses a boat that a smaller one kept.

## Other rules
- A boat covers a square whose side is its beam. It floats where every cell under it is on the grid, known and deep enough, and moves one cell at a time along a row or a column. It may start in any position that covers one end, and finish in any that covers the other.
- A boat passes at a depth equal to its draft. A caller who wants clearance under the keel adds it to the draft.
- Every boat uses the same two ends, and both ends have to be deep enough for it. An end that's unsurveyed makes every boat `too_deep`, and isn't an error. Nor is a beam that's larger than the grid.
- A surveyed cell may decode as unknown.
- A cell with a depth of 0 or less is dry land. Until all the water is shown, it may decode as unknown, or as higher than it is.
- A boat that's too deep or too wide makes no difference to the file. Nor do the order of the boats and their repeats.
- Boats are reported in the order given, repeats included. A draft and a beam are each at least 1.
- Only the sender is told who is lost. The file holds just depths.
- A wide boat costs about what its strip of water costs.
- Leftover bytes go to a passage that's still lost, even if they can't open it. To spend them elsewhere, encode again without that boat.
- Listing one boat may lose another, and that's reported. But it can't lose the first in the order, nor a later one whose budget covers the own needs up to its own, within the limit that README.md gives.
- A larger budget may give a coarser chart.
- The same input always gives the same file. It can be a few bytes under its budget, since encoding stops at the first step that doesn't fit.
- If every boat that can get through has a beam of 1, the file is the one that was made before boats had beams, unless that one loses a boat and another keeps more. Either way, a decoder from then reads it. Files from then still decode.
- A fairway shows just the draft that it was made for, so a boat that draws a little more or is a little wider, and wasn't listed, may find the channel closed.
