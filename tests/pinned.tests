// Files whose bytes are pinned, so that a change to the encoder can't alter them unnoticed.

import codec
import crc
import soundings { Boat, Encoded, Grid, encode }
import /demo/river
import /src/samples { River, Shelf }
import ./beds {
  along_the_last_row, along_the_trench, barges, fleet, gapped_reach, short_shelf, trench,
}
import ./traffic { Reach, Traffic }

test "boats of one cell get the files that they did before there were beams" {
  unsaid: List<Boat> = [
    Boat { name: "120 by 1", draft: 120 },
    Boat { name: "295 by 1", draft: 295 },
  ]
  boats = each(fleet([(120, 1), (295, 1)]), unsaid, fleet([(295, 2), (120, 1), (295, 1)]))

  tight = encode(trench(), along_the_trench, boats, 40)
  expect codec.hex(tight.file)
    == "d13c78922430f033a0430824090924049284249010481212c978557c3cc5c753f1f194019f93617f"
  expect tight.lost == fleet([(295, 1)])

  roomy = encode(trench(), along_the_trench, boats, 400)
  expect codec.hex(roomy.file)
    == """
      d13c780a768233291c03860bd700130289700d3021900cdb001142dc81beb8037dc33640841077a0
      2fee409f700c182e5c034c0824c235c08440326c0344087107fae20ef40ddb001142dc81beb8037d
      c326a0d2b009a844e118305cb806981048846b80098164d8068810e20ef4c51de81bb6012284b803
      7d7107fa8463c070e11a60422011ae01260492611b2042883bd01777a06fd8068810e20ef4c51de8
      1b360195864d40255238060c17ae01260412e11a60422019b6012284b8037d7107fa866d8008099f
      801b7107fae20ef409c780e1c235c08440225c034c0824c33640841077a02fee40dfb00d1021c41d
      e88b3bd0376c022a0d9b804a148e01c3856b800991611b2082611350a927aa288a638a63a238a638
      86a238a638268a638a6388a238a638268a638a63288a638a63a238a638068aa238a638268a638a63
      288a638a63a238a63886288a638a63a238a63886a238a638268a638a63a0a2288e298e89e298e218
      8ae298e298288e298e218ae298e298288e298ea1288e298e89e298e2182845714c710ce0f6ea7c
      """.replace("\n", "")
  expect roomy.lost == []
}

test "a file for one boat, for none, or that keeps a whole fleet of one cell, never changes" {
  set_time_limit(120s)
  var checksum: u32 = 0
  for seed in 0..16 {
    reach: Reach = if seed % 2 == 0 {
      :shelf(Shelf { length: 100, breadth: 30, seed: u32(seed) })
    } else {
      :river(River { length: 50, breadth: 20, seed: u32(seed) })
    }

    Traffic { survey, channel, boats } = reach.traffic([1])
    wide = reach.traffic([2, 5]).boats.last_items(1)
    for budget in 8..120 by 3 {
      var lists: List<List<Boat>> = [[], boats.last_items(1), wide]
      if encode(survey, channel, boats.last_items(1), budget).lost == [] { lists.push(boats) }
      for listed in lists {
        // A file that ends in its own CRC would add nothing but its length to this one.
        bytes = encode(survey, channel, listed, budget).file
        checksum = crc.crc32(checksum, bytes[..bytes.size - 4])
      }
    }
  }

  expect checksum == 3214081541
}

fn on_the_river(width: Int, height: Int, sizes: [(Int, Int)]) -> Traffic {
  Traffic {
    survey: river.survey(width, height),
    channel: river.channel(width, height),
    boats: fleet(sizes),
  }
}

fn on_the_last_row(survey: Grid, sizes: [(Int, Int)]) -> Traffic {
  Traffic { survey, channel: along_the_last_row(survey), boats: fleet(sizes) }
}

fn Traffic.encoded(self, budget: Int) -> Encoded { encode(@survey, @channel, @boats, budget) }

// Returns how many bytes the file has, and the last four in hex, which are its checksum.
fn Traffic.file(self, budget: Int) -> (Int, Text) {
  bytes = @encoded(budget).file
  (bytes.size, codec.hex(bytes[bytes.size - 4..]))
}

// Expects each boat to be kept at its budget, and lost with one byte less.
fn Traffic.expect_kept_from(self, budgets: [Int]) {
  for i, boat in @boats {
    expect not @encoded(budgets[i]).lost.has(boat)
    expect @encoded(budgets[i] - 1).lost.has(boat)
  }
}

test "four wide boats of one beam take turns on the demo's river" {
  traffic = on_the_river(1024, 256, barges)
  traffic.expect_kept_from([28, 31, 31, 147])
  expect traffic.encoded(88).lost == fleet([(285, 9)])
  expect traffic.file(88) == (86, "0ec0a1ae")
}

test "three boats of one cell take turns on the short shelf" {
  traffic = on_the_last_row(short_shelf(), [(300, 1), (340, 1), (750, 1)])
  for (budget, size, ending) in [(100, 99, "01c11dc8"), (200, 200, "0e6460c2")] {
    expect traffic.file(budget) == (size, "{ending}")
    expect traffic.encoded(budget).lost == fleet([(750, 1)])
  }
}

test "a wide boat's turn adds to a narrow one's on the gapped reach" {
  traffic = on_the_last_row(gapped_reach(), [(352, 1), (200, 33)])
  expect traffic.encoded(316).lost == fleet([(200, 33)]) and traffic.file(316).1 == "1214b9c3"
  expect traffic.encoded(317).lost == [] and traffic.file(317).1 == "28b7d82a"
}

test "two boats of two beams are kept from 51 bytes on the small river" {
  traffic = on_the_river(288, 96, [(220, 1), (150, 2)])
  expect traffic.encoded(50).lost == fleet([(150, 2)])
  for budget in [51, 52] {
    expect traffic.encoded(budget).lost == [] and traffic.file(budget) == (51, "9cfcecd1")
  }
}

test "three boats of three beams are kept in their order on the small river" {
  traffic = on_the_river(288, 96, [(280, 1), (220, 3), (120, 9)])
  traffic.expect_kept_from([53, 81, 100])
  expect traffic.file(90) == (90, "eca3d232")
  expect traffic.file(150) == (146, "056af5b3")
}

test "three boats of one cell are kept in their order on the small river" {
  traffic = on_the_river(288, 96, [(120, 1), (220, 1), (280, 1)])
  traffic.expect_kept_from([26, 44, 53])
  expect traffic.file(48) == (48, "6e6fc97f")
}
