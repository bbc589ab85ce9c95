# Notes

## Open questions about the spec
None.

## Rules that must always hold
1. The chart never shows more water than was sounded, and never gives a depth to a place that nobody surveyed.
2. The file is never larger than its budget.
3. A boat that's named in no list can get through the chart at its full beam and draft. A boat that's named is in just one list, and it's the right one: too deep if the survey stops its draft at a beam of 1, too wide if the survey only stops it at its own beam, and lost if only the chart stops it.
4. Nothing is spent on cosmetic detail while any boat is lost.
5. Later detail never closes a boat's passage, and a larger budget never loses a boat that a smaller one kept.
6. No other boat on the list can cost the first boat in README.md's order its passage.
7. A file that was damaged on the way is refused, and no file can crash the program that reads it.
8. No file is misread across versions. Today's decoder reads the files from before boats had beams. A decoder from then reads every file for boats of one cell, and either reads a file for wide boats rightly or refuses it.
9. A coarser grid skips no shoal: a cell is never deeper than any depth in its square, and is unknown if any of its square is, with no exception.
10. Making a coarser grid leaves the given one as it was.

## Other rules
- A draft and a beam are each at least 1. A caller who wants clearance under the keel adds it to the draft.
- Both ends have to be deep enough for a boat. An end that's unsurveyed makes every boat `too_deep`, and isn't an error. Nor is a beam that's larger than the grid.
- If `encode` has several reasons to fail, it gives the first of these: `from` is off the grid, `to` is off the grid, the budget is too small.
- A boat that's listed twice is reported twice. Only the sender is told who is lost, since the file holds just depths.
- A surveyed cell may decode as unknown. A cell with a depth of 0 or less is dry land, and until all the water is shown, it may also decode as higher than it is.
- Leftover bytes go to a passage that's still lost, even if they can't open it. To spend them elsewhere, encode again without that boat.
- The same input always gives the same file. It can be a few bytes under its budget, since encoding stops at the first step that doesn't fit.
- A fairway shows just the draft that it was made for, so a boat that draws a little more or is a little wider, and wasn't listed, may find the channel closed.
