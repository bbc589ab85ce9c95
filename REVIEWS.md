# Reviews

## 2027-01-09, at 9dadd61
**No bug was found.** Cells are (x, y), and a boat is (draft, beam).

### For the owner to decide
Each of these is documented, and each was seen. The worst is first.

1. **A wide boat can cost a narrow one its passage, at nine times the budget that the narrow one needs.** Take a reach of 1024 by 64 with a depth of 100 + 4y, unsurveyed where y is 30 and x is a multiple of 16, and ends at (0, 63) and (1023, 63).
   - Listed alone, (352, 1) is kept from 48 bytes, and (200, 33) from 282. With no boats listed, 48 bytes also let (352, 1) through.
   - Listed together, both are lost until 448 bytes. At a length of 16,000, the narrow boat's 576 bytes become 6,826.
   - The loss is reported, and NOTES.md allows one boat to lose another. But that was settled when it happened "within a few bytes" of what the other needed, and README.md says that the narrowest come first. Is a file that keeps nobody acceptable where a much smaller one keeps a boat?
2. **A few missed soundings blank much of a coarser grid.** This is the open question in NOTES.md. The ticket gives a square its shallowest depth, and the program makes it unknown if any of it is.
   - A square of 80, 80, −5 and one unsurveyed cell becomes unknown, so the sounded shoal isn't drawn.
   - Take 16,000 by 1,000, all 300 deep, with 1% of its soundings missing at random. It's 63% blank at a factor of 10, and 98% at 20. With 0.1% missing, it's 10% and 33%. No false water is shown, but such an overview is of little use.
3. **The last row of a coarser grid can show a passage that's too narrow.** Take 30 by 11, with row 10 at 300 and the rest dry. At a factor of 10, a beam of 1 passes at 300, which stands for 10 cells where the river has 1. The ticket asks for this, and README.md warns of it.
4. **Water that's too deep for the unit closes the channel.** `Depth.of(33_000)` is none, so the row 5,000 33,000 5,000 names (2000, 1) as too deep, with no other warning. In millimeters, that's any water over 32.8 m. README.md warns of it.

### What was tried
- **Against plain models:** 40,000 generated surveys with sides of 1 to 70, nine kinds of bed, gaps, the whole range of depths and up to 12 boats with beams up to 14. They were encoded about 590,000 times, at every budget while a boat was lost.
  - Nothing panicked, and a larger budget never lost a boat. `too_deep` and `too_wide` were always right. At every 11th budget, `lost` was checked too, and the file with the boats reversed and repeated.
  - No inexact file was more than 11 bytes under its budget, and the largest budget always gave back the survey. `coarsen` matched a plain scan.
- **One boat, listed or not:** on 2,677 surveys, listing it never raised the budget that it needed.
- **Older files:** 30,000 files for beams of 1 were byte for byte those of a13f908, from before beams.
- **Damage:** 200,000 files with one byte changed were all refused. With their checksums mended, none made `decode` panic. An empty file and a doubled one were refused.
- **Extremes:** the largest Int as a draft, beam, budget and factor, ends far off the grid, and a negative budget and `max_cells`.
- **16 million cells:** beams up to 2,000, 5,000 boats, full-range noise, sparse survey lines, and grids 2 and 4 cells wide. The slowest was 200 boats of 50 different beams on a lake with gaps, at 31 s. `coarsen` took at most 59 ms.
- **README.md:** its first example and its table of budgets are right.

## 2027-01-09, second review, at 1d72afe
**No bug was found.** This review looked where the first didn't, and its four questions still stand.

### For the owner to decide
Each of these was seen, and README.md or NOTES.md allows it. Every lost boat was reported. The worst is first.

1. **A deep boat can cost a shallow one its passage at 100 times the budget that it needs, with no wide boat listed.** Take a reach of 16,000 by 64 with a depth of 100 + 4y, but for rows 62 and 63, which are 800 deep. Its ends are (0, 63) and (15999, 63).
   - Listed alone, or with no boats listed, (300, 1) gets through from 14 bytes.
   - Listed with (750, 1), it's lost until 1,448 bytes. The file of 1,447 bytes shows no water at all. For (340, 1), the 14 bytes become 2,948.
   - README.md says that the shallowest come first, and warns only of a wide boat and of "tenfold". This bed suits one plane unusually well: on the generated rivers below, deeper boats of the same beam cost at most 3.2 times as much.
   - The ticket on beams keeps these files byte for byte. Should that give way here, or should the warning cover deep boats too?
2. **If any boat is wide, a beam's third draft waits for its fourth.** Take the demo's river at 1024 by 256, with every beam 9.
   - With drafts of 120, 140 and 285, the boat of 140 is kept from 50 bytes.
   - Add a boat of 130, and the boat of 140 is lost until 147 bytes, which keep them all. What's left before that goes to the boat of 285, which is lost too.
   - README.md gives the rule, of the 1st, 2nd, 4th and 8th drafts. Is it acceptable for a fleet as small as four?
3. **One more byte can take away a third of the chart's water.** On the demo's river at 288 by 96, with just (280, 3) listed, 402 bytes show water in 9,619 cells and 403 show it in 6,016. The mean depth that's hidden goes from 106 cm to 194. NOTES.md allows a coarser chart, and doesn't say by how much.

### What was tried
All of it ran in a separate project that took the package by `stet add`.
- **Changing one argument:** the smallest budget that keeps a boat, on 2,220 generated rivers, canals and slopes of 64 to 2,400 cells in length. Swapping the ends, transposing the grid or widening the boat by 1 saved at most a quarter of it. Listing a boat never raised it.
- **The real decoder from before beams,** at a13f908, where the tests use a model. Of 124,500 files for fleets with beams of 1 to 9, it refused 38,478, and read the rest exactly as today's does.
- **Relaying:** 76,500 charts and coarser charts were encoded again. None showed more water than the first survey, and a large budget gave each back exactly. Coarsening twice matched coarsening once by the product.
- **Known answers:** 6,000 even slopes with sides of up to 900, each with a boat at the controlling depth, took at most 20 bytes with no limit on the budget.
- **Cliffs and ties:** 336 beds of walls, terraces and rocks, up to 32,000 deep and with up to 90% unsurveyed, came back exactly. Larger depths at most doubled the time or so.
- **Other builds:** a plain build, a development build and JavaScript under Node gave the same checksums for 1,800 files.
- **Size:** 500 boats of 19 beams on 16,000 by 1,000 took 2.5 s. The slowest was 300 drafts in a maze one cell wide, at 17 s and 1 GB. A river of 2^28 cells took 11 s and 2.4 GB.
- **Forged files** that paint 2^28 cells up to 17 times over decoded in under 1 s and 600 MB.
