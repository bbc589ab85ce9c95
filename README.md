# soundings
This Stet package compresses a river's depth survey into a file of a size that you choose, so that it can be sent to a barge over a slow connection. The chart that arrives is made of sloping patches, and never shows more water than was sounded. Detail goes first to wherever lost depth would close a boat's passage, and the sender is told of any boat that's still shut out.

## Sending a survey
In your own project, run `stet add DIR river/soundings`, where DIR is this folder. Then save this program as send.stet, and run it with `stet run send.stet`.

```stet
import river/soundings { Boat, Cell, Channel, Depth, Grid }

fn main() {
  // A trench 3 m deep, in centimeters. The first two rows weren't surveyed.
  survey = Grid.filled_by(200, 40, (_, y) => if y < 2 { none } else { Depth.of(300 - 12 * (y - 21).abs()) })
  channel = Channel { from: Cell { x: 0, y: 21 }, to: Cell { x: 199, y: 21 } }
  boats = [Boat { name: "Wren", draft: 120 }, Boat { name: "Ox", draft: 250, beam: 7 }]

  encoded = soundings.encode(survey, channel, boats, budget: 40)
  for boat in encoded.lost { Console.print("The file is too small to show {boat.name}'s way through") }
  for boat in encoded.too_deep + encoded.too_wide { Console.print("The river itself stops {boat.name}") }

  // On the barge:
  chart = soundings.decode(encoded.file)
  Console.print("The chart passes drafts up to {soundings.controlling_depth(chart, channel)} cm")
  Console.print("At 120 cm, it passes beams up to {soundings.controlling_width(chart, channel, 120)} cells")
}
```

It prints this:

```text
The file is too small to show Ox's way through
The chart passes drafts up to 120 cm
At 120 cm, it passes beams up to 16 cells
```

A boat's *draft* is how deep it sits, and its *beam* is its width in cells. Ox is 7 cells wide, and Wren, which gives no beam, is 1. With a budget of 400 bytes in place of 40, nobody is lost. For a fuller picture, run `stet run demo/main.stet` in this folder, which draws a winding river at four budgets.

## The calls
| Call | What it does |
|-|-|
| `Grid.filled_by(width, height, depth_at)` | It makes a survey. So do `Grid.new(width, height)` and `set(x, y, depth)`. |
| `grid.at(x, y)` | It returns a depth, or none if it's unknown. |
| `encode(survey, channel, boats, budget)` | It returns the `file`, and three lists of boats. The survey stops the `too_deep` even at a beam of 1, and the `too_wide` only at their own beam. The `lost` get through the survey and not the chart. A boat in no list can get through the chart. It fails if an end of the channel is off the grid, or the budget is below a blank chart's 8 to 17 bytes. |
| `decode(file, max_cells)` | It returns the chart. It fails on a damaged file, or one of more than `max_cells`, which is 2^28 by default. |
| `controlling_depth(grid, channel, beam)` | It returns the deepest draft that can get through a survey or a chart at that beam, or 0. The beam is 1 by default. |
| `controlling_width(grid, channel, draft)` | It returns the widest beam that can get through at that draft, or 0. |
| `coarsen(grid, factor)` | It returns a smaller survey or chart that keeps every shoal. See below. |

Depths are whole numbers from -32,767 to 32,767, in the same unit as the drafts. Round soundings down and drafts up. `Depth.of` gives none outside that range, which marks the cell as unsurveyed, so choose a unit that your deepest water fits. A side can have up to 2^24 cells.

A boat covers a square whose side is its beam, in cells. It moves along rows and columns, from any position that covers one end to any that covers the other, and needs a depth of at least its draft under every cell. NOTES.md has the other rules.

## How the budget is spent
The budget goes first to the boats' passages. What's left after that goes to the rest of the chart, and with enough of it the chart is exact.

When the budget can't keep every boat, the narrowest come first, and among boats of one beam, the shallowest. That order leaves out boats that are too deep or too wide, and counts repeats once. Listing one boat may lose another, but only within two rules. In them, a boat's *own need* is the smallest budget that keeps it when it's listed alone.

1. **The first boat in the order is kept whenever the budget covers its own need,** whoever else is listed.
2. **A later boat is kept whenever the budget covers its own need and those of all the boats ahead of it,** added together. It may get through sooner.

**The second rule has one limit, and only in a fleet of several beams.** A passage is shown either by sloping patches or by a *fairway*, which is a chain of flat patches at the boat's draft. A file has just one set of sloping patches. If the boats ahead have already cut it up, a boat that's cheapest in slopes can cost more than its own need, though never more than its fairway. The boats behind it then wait longer too. On one reach in tests/order.tests, two boats whose own needs are 188 and 13 bytes take 381 together.

**A larger budget never loses a boat, but it can give a coarser chart.** Once there's room to show a passage in slopes, they replace its cheaper fairway, which leaves less for everything else. On the demo's river, with one boat of draft 280 and beam 3, a budget of 402 bytes shows water in 9,619 cells, and 403 shows it in 6,016.

## A coarser grid
To fit a survey or a chart on a screen, `coarsen` cuts it into squares whose side is the factor, starting at (0, 0), and keeps the shallowest depth in each. Dry land counts. To try it, add these lines to the end of `main` above.

```stet
overview = soundings.coarsen(survey, 2)  // 100 by 20

// The old cell (x, y) falls in (x / 2, y / 2). Convert your own ends and beams.
ends = Channel { from: Cell { x: 0, y: 10 }, to: Cell { x: 99, y: 10 } }
Console.print("The overview passes drafts up to {soundings.controlling_depth(overview, ends)} cm")  // 288
```

The factor is any whole number of at least 1, and the new width and height are the old ones divided by it, rounded up. The result is an ordinary grid, which every other call takes.

- **The last row and column may stand for less ground than the others,** since a square at the right or bottom edge is cut short. At a factor of 10, a grid that's 11 cells wide gives 2, and the second stands for a width of just 1. So a beam that fits the coarser grid there may not fit the river.
- **A square with any unknown cell is unknown,** since the gap may hide a shoal. So gaps grow with the factor, and can close a passage that the finer grid has.

## What's proved and what's tested
**These are proved.**
- `controlling_depth` and `controlling_width` are right for every grid and channel: a boat has a way from end to end exactly when its draft is within the depth for its beam, and exactly when its beam is within the width for its draft. Neither panics or runs forever.
- Whenever `encode` returns, `lost`, `too_deep` and `too_wide` each have exactly the boats that the table above says, in the order given. No boat is in two of them, and one that's in none has a way through the decoded file at its full beam and draft.
- `encode` gives an error exactly when an end is off the grid or the budget is too small. Which error it gives, and that "too small" means less than a blank chart, are only tested. Whether it can panic is covered below.
- No file can make `decode` panic or run forever, or return more than `max_cells`. It refuses any file whose checksum doesn't match.
- `coarsen` gives a grid of the size above. A cell of it is unknown exactly when some cell of its square is, and otherwise has the square's shallowest depth. It never panics or runs forever. The compiler doesn't let it change the grid that it's given.
- A new grid is all unknown, and `set` changes just its cell. That `filled_by` puts each depth in its cell is only tested.

All of these assume that memory doesn't run out. A file of 14 bytes can take 600 MB to decode at the default `max_cells`, so lower that on a small machine.

**These are checked on every call.** `encode` decodes its own file, and panics rather than return one that breaks these.
- No cell of the chart is deeper than its sounding.
- No unsurveyed cell has a depth.
- The file is within its budget.

It's proved that those checks never let a bad file out. It isn't proved that `encode` never panics or runs forever. That's tested on hundreds of generated surveys with sides of up to 100, on others with sides of up to 8,191, and on several of 16 million cells.

**These are proved of parts of the encoder.**
- A plane that's fitted to a patch is nowhere deeper than the patch's soundings.
- Painting a plane takes no water away, adds none beyond the plane, and changes nothing outside its patch.
- A fairway only covers surveyed cells that are at least as deep as it is.
- The encoder works from just the boats that the survey lets through, and from the same list whatever their order or repeats.
- For each of those boats, it looks for a *track*, or way through, that fits a boat at least as wide and as deep. Finding the track is only tested.

These proofs stop before the file. Choosing a flat patch's level, marking the patches that have gaps, counting bits, and writing patches so that they read back are only tested.

**These are only tested.** A blank chart that names every passable boat as lost would meet all of the proofs, so how well the budget is spent rests on these.
- The two rules on own needs hold, within their limit. They're tried on generated fleets of up to a dozen boats.
- While a passage is lost, each plane and split in the file is in a patch that hides part of a boat's strip, which is the water that it passes over on its track. Each patch of a fairway is on its boat's strip too. If the boats are of one beam, the slopes are exactly those that one boat's track takes.
- Once every boat is served, what's left goes to the rest of the chart.
- A wide boat costs about what its strip does.
- Nothing is spent on a patch of dry land while any water is hidden.
- More detail never closes a passage, and a larger budget never loses a boat.
- The order of the boats, repeats and boats that are too deep or too wide make no difference to the file.
- A large enough budget gives back the survey exactly.
- A file that's cut short, or damaged within any four bytes in a row, is refused. The checksum is a CRC-32, which doesn't stop a forger.
- The decoder agrees with a plain one that shares none of its code.
- A plain model of the decoder from before boats had beams reads every file for boats of one cell, and either reads a file for wide boats rightly or refuses it.

The search for a small file is a heuristic. A lost passage means that this encoder found no way to keep it, and not that none exists.

## Size and speed
These are the smallest budgets that keep one boat on the demo's river, in bytes. A beam of 3 can cost less than a beam of 1, because a wide boat's track is found by a slower search that counts bits more closely.

| The river's size | Draft | Beam of 1 | Beam of 3 | Beam of 9 |
|-|-:|-:|-:|-:|
| 288 by 96, as the demo draws it | 120 | 26 | 26 | 30 |
| 1024 by 256 | 120 | 30 | 28 | 28 |
| 1024 by 256 | 280 | 64 | 62 | 145 |

test/large.stet prints these, for 16 million cells (32 MB) on one core of a Xeon server. It fails if a chart hides much more depth than this.

| Survey | Budget | Mean depth hidden | Encode | Decode |
|-|-:|-:|-:|-:|
| The demo's river, with 5 cm of noise | 1 KB | 72 cm | 0.2 s | 12 ms |
| | 100 KB | 3.3 cm | 0.6 s | 24 ms |
| | 1 MB | 2.4 cm | 1.5 s | 76 ms |
| Pure noise | 100 KB | 300 cm | 2.5 s | 23 ms |

An exact file takes longest: 6.6 MB and 6 s for that river, and 41 MB, 22 s and under 1 GB of memory for the noise.

test/large_beams.stet does the same for beams of 50. With 1 KB, the river takes 0.4 s to encode, and an open lake with gaps 0.6 s. The maze in slow/maze.stet, whose one way fills the grid, takes under 3 s and 1 GB. `controlling_width` takes about 0.4 s. Boats of one beam share most of the work, but each further beam adds about 0.2 s on that river.

test/long_lists.stet encodes for lists of 280 to 5,000 boats, at budgets that can't keep them all, in 1 to 5 s each. Such lists are slower on pure noise or in a maze, at up to about 20 s.

test/large_coarser.stet shrinks 16 million cells in four shapes, at factors from 1 to the largest Int. Each takes at most about 0.1 s, and the script fails at 1 s.

## Working on it
soundings.stet has the calls and their claims. The encoder's steps are described at the top of src/compress.stet, and the file's format at the top of src/file.stet. soundings.tests checks what the calls promise, and each other rule has its own file in tests/. There, beds.stet, traffic.tests and plain_decoder.tests hold the shared helpers.

Before a change lands, it has to pass `stet prove --thorough` and `stet test --thorough --scripts`. The two scripts in slow/ aren't part of that, so build them with `stet build` and run them by hand.
