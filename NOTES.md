# Notes

## Open questions about the spec
- **How wide is a boat?** The spec gives only drafts, so a boat is one cell wide. It moves between cells that share a side, and never squeezes between two corners. So a passage counts as kept even if the chart shows it one cell wide. On the demo's river at 1024 by 256, 500 bytes narrow a way of 73 cells to 1, with nobody lost. Should a boat have a beam?
- **Does a boat need water to spare?** It passes where the depth equals its draft. A caller who wants clearance under the keel adds it to the draft.
- **May a surveyed cell decode as unknown?** Yes. The exact outline of a survey may not fit in the budget, and unknown never suggests water.
- **What if the budget can't reopen a passage?** The spec puts blocking patches first with no exception, so what's left still goes to that passage's route, and the rest of the chart stays coarse or blank. To spend it elsewhere, encode again without that boat.
- **May listing one boat lose another?** Today it can, at a budget within a few bytes of what the other needs. The search for a fairway bisects the drafts, and a shallower fairway sometimes costs more than a deeper one. The loss is reported. Trying every draft would end this, but takes a search of the survey for each lost draft.
- **May a larger budget give a coarser chart?** Today it can, though it never loses a boat. Once there's just room to show the route in slopes, they replace the fairway and take bits from the rest of the chart. On that same river, 454 bytes hide 116 cm on average, and 455 hide 167. Keeping the better of the two charts would take a second encoding.
- **Who is told of a lost passage?** The caller of `encode`. The file holds only depths, so that names take none of its budget.

## Rules that must always hold
1. The chart never shows more water than was sounded.
2. A place that nobody surveyed is never given a depth.
3. The file is never larger than its budget.
4. If my boat could get through on the survey and can't on the chart, it's named as lost. No other boat is.
5. Nothing is spent on cosmetic detail while a passage is still lost, and later detail never closes one.
6. A file that was damaged on the way is refused, and no file can crash the program that reads it.

## Other rules
- Every boat uses the same two ends, and both ends have to be deep enough for it. An end that's unsurveyed makes every boat `too_deep`, and isn't an error.
- A cell with a depth of 0 or less is dry land. Until all the water is shown, it may decode as unknown, or as higher than it is.
- A boat that the survey itself stops gets none of the budget.
- Boats are reported in the order given, repeats included. A draft is at least 1.
- The same input always gives the same file. It can be a few bytes under its budget, since encoding stops at the first step that doesn't fit.
- A fairway shows just the draft that it was made for, so a boat that draws a little more, and wasn't listed, may find the channel closed.
- A larger budget never loses a boat that a smaller one kept.
