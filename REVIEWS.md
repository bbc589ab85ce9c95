# Reviews

## 2027-01-09, at 9dadd61
**No bug was found.** Cells are (x, y), and a boat is (draft, beam).

### For the owner to decide
Each of these is documented, and each was seen. The worst is first.

1. **A wide boat can cost a narrow one its passage, at nine times the budget that the narrow one needs.** Take a reach of 1024 by 64 with a depth of 100 + 4y, unsurveyed where y is 30 and x is a multiple of 16, and ends at (0, 63) and (1023, 63).
   - Listed alone, (352, 1) is kept from 48 bytes, and (200, 33) from 282. With no boats listed, 48 bytes also let (352, 1) through.
   - Listed together, both are lost until 448 bytes. At a length of 16,000, the narrow boat's 576 bytes become 6,826.
   - The loss is reported, and NOTES.md allows one boat to lose another. But that was settled when it happened "within a few bytes" of what the other needed, and README.md says that the narrowest come first. Is a file that keeps nobody acceptable where a much smaller one keeps a boat?
2. **A few missed soundings blank much of a coarser grid.** This is the open question in NOTES.md. The ticket gives a square its shallowest depth, and the program makes it unknown if any of it is.
   - A square of 80, 80, −5 and one unsurveyed cell becomes unknown, so the sounded shoal isn't drawn.
   - Take 16,000 by 1,000, all 300 deep, with 1% of its soundings missing at random. It's 63% blank at a factor of 10, and 98% at 20. With 0.1% missing, it's 10% and 33%. No false water is shown, but such an overview is of little use.
3. **The last row of a coarser grid can show a passage that's too narrow.** Take 30 by 11, with row 10 at 300 and the rest dry. At a factor of 10, a beam of 1 passes at 300, which stands for 10 cells where the river has 1. The ticket asks for this, and README.md warns of it.
4. **Water that's too deep for the unit closes the channel.** `Depth.of(33_000)` is none, so the row 5,000 33,000 5,000 names (2000, 1) as too deep, with no other warning. In millimeters, that's any water over 32.8 m. README.md warns of it.

### What was tried
- **Against plain models:** 40,000 generated surveys with sides of 1 to 70, nine kinds of bed, gaps, the whole range of depths and up to 12 boats with beams up to 14. They were encoded about 590,000 times, at every budget while a boat was lost.
  - Nothing panicked, and a larger budget never lost a boat. `too_deep` and `too_wide` were always right. At every 11th budget, `lost` was checked too, and the file with the boats reversed and repeated.
  - No inexact file was more than 11 bytes under its budget, and the largest budget always gave back the survey. `coarsen` matched a plain scan.
- **One boat, listed or not:** on 2,677 surveys, listing it never raised the budget that it needed.
- **Older files:** 30,000 files for beams of 1 were byte for byte those of a13f908, from before beams.
- **Damage:** 200,000 files with one byte changed were all refused. With their checksums mended, none made `decode` panic. An empty file and a doubled one were refused.
- **Extremes:** the largest Int as a draft, beam, budget and factor, ends far off the grid, and a negative budget and `max_cells`.
- **16 million cells:** beams up to 2,000, 5,000 boats, full-range noise, sparse survey lines, and grids 2 and 4 cells wide. The slowest was 200 boats of 50 different beams on a lake with gaps, at 31 s. `coarsen` took at most 59 ms.
- **README.md:** its first example and its table of budgets are right.
