import ./plane { Plane, Slope }
import ./samples { drawn }

// Four cells in a row. The left half has a gap, and the right half deepens the root's plane.
fn sample_file() -> List<u8> {
  write(Patch.whole(Grid.new(4, 1)), [
    Node {
      is_surveyed: false,
      plane: Plane { level: 300, slope: Slope { across: 400 } },
      first_quarter: 1,
    },
    Node { is_surveyed: false, first_quarter: 3 },
    Node { is_surveyed: true, plane: Plane { level: 200, slope: Slope { across: -600 } } },
    Node { is_surveyed: true },
    Node { is_surveyed: false },
  ])
}

fn sealed(bits: [u8]) -> List<u8> {
  var bytes: List<u8> = [tag]
  bytes.extend(bits)
  bytes.put_le32(crc.crc32(0, bytes))
  bytes
}

test "the format, worked by hand" {
  // Lowest bit first: 1 000000 for each side, 1 for surveyed, 1 for a plane, and 01 101 for the
  // level, since 5 maps to 9, and 9 + 4 is 0b1101. A 0 says that there's no fairway.
  bytes = sealed([0b1_0000001, 0b11_000000, 0b0_101_10])
  expect write(Patch.whole(Grid.new(1, 1)), [Node { is_surveyed: true, plane: Plane { level: 5 } }])
    == bytes
  expect read(bytes, 1).at(0, 0) == 5
}

test "a cell gets the deepest plane over it, and a gap gets none" {
  expect read(sample_file(), 4) == drawn("1.54")
}

test "a fairway deepens what the planes show, even in a patch with gaps" {
  whole = Patch.whole(Grid.new(4, 1))
  flats = Fairway { depth: 200, squares: [Patch { x: 2, y: 0, width: 2, height: 1 }] }
  plane = Plane { level: 100, slope: Slope { across: 800 } }
  expect read(write(whole, [Node { is_surveyed: false }], [flats]), 4) == drawn("..22")
  expect read(write(whole, [Node { is_surveyed: true, plane }], [flats]), 4).cells
    == [-300, -100, 200, 300]
}

test "where fairways overlap, a cell gets the deepest" {
  // The decoder treats small and large squares differently.
  side = i32(each(1, 64))
  (left, right) = (
    Patch { x: 0, y: 0, width: side, height: side },
    Patch { x: side, y: 0, width: side, height: side },
  )
  whole = Patch { ..left, width: 2 * side }
  fairways: List<Fairway> = [
    Fairway { depth: 300, squares: [left] },
    Fairway { depth: 100, squares: [whole] },
    Fairway { depth: 200, squares: [left, right] },
  ]

  bytes = write(whole, [Node { is_surveyed: false }], each(copy fairways, fairways.reversed()))
  expect read(bytes, 1 << 20)
    == Grid.filled_by(2 * side, side, (x, _) => if x < side { 300 } else { 200 })
}

test "fairways read back and take the bits that were counted, wherever the last one ends" {
  whole = Patch.whole(Grid.new(4, 1))
  fairways = List.filled_by(each(1..=17), i => Fairway { depth: i16(i + 1), squares: [whole] })
  bytes = write(whole, [Node { is_surveyed: false }], fairways)
  contents = relief.flags_size(whole, false) + fairways.sum(flats => flats.bit_count(whole))
  expect bytes.size == (frame_size(whole, fairways.size) + contents).ceil_div(8)
  expect read(bytes, 4) == Grid.filled_by(4, 1, (_, _) => fairways.size)
}

test "a small file can't have a large chart painted again and again" {
  whole = Patch { x: 0, y: 0, width: 2048, height: 2048 }
  fairways = List.filled_by(30_000, i => Fairway { depth: i16(i + 1), squares: [whole] })
  expect read(write(whole, [Node { is_surveyed: false }], fairways), 1 << 22).at(9, 9) == 30_000
}

test "a flipped bit is refused wherever it is" {
  for bit in 0..8 * sample_file().size {
    var bytes = sample_file()
    bytes[bit / 8] ^= u8(1) << (bit % 8)
    if bit < 8 {
      expect read(bytes, 4) fails :wrong_format
    } else {
      expect read(bytes, 4) fails :damaged
    }
  }
}

test "a file that's cut short or runs on is refused, even with a checksum to match" {
  bytes = sample_file()
  bits = bytes[1..bytes.size - checksum_size]
  for size in 0..bytes.size { expect read(bytes[..size], 4) fails :damaged }
  for size in 0..bits.size { expect read(sealed(bits[..size]), 4) fails :damaged }
  expect read(sealed(concat([bits, [u8(0)]])), 4) fails :damaged
}

test "a tiny file can't ask for a huge chart" {
  whole = Patch { x: 0, y: 0, width: 1 << 24, height: 1 << 24 }
  expect read(write(whole, [Node { is_surveyed: false }]), 1000) fails :too_many_cells(
    281_474_976_710_656
  )
  expect read(sample_file(), 3) fails :too_many_cells(4)
}

test "any bits under a good checksum are read or refused" (width: u8, bits: List<u8>) {
  // The first two bytes give a small grid, so that the rest is read as patches.
  _ = read(sealed(concat([[width | 0x81], bits])), 4096) catch e {
    expect e is :damaged
    return
  }
}

test "a side, a level or a fall that's out of range is refused" {
  // The first case is a good file, to show that only the number is at fault in the others.
  (width, level, fall) = each(
    (2, 1 << 18, -1 << 17),
    ((1 << 24) + 1, 0, 0),
    (2, (1 << 18) + 1, 0),
    (2, 0, (1 << 17) + 1),
  )
  var out = Writer.new()
  put_unsigned(edit out, width - 1, side_order)
  put_unsigned(edit out, 0, side_order)
  out.put(0b11, 2)
  codes.put_signed(edit out, level, 2)
  codes.put_signed(edit out, fall, 2)
  out.put(0b00, 2)
  bytes = sealed(out.finish())
  if fall < 0 {
    expect read(bytes, 2).cells == [32_767, 32_767]
  } else {
    expect read(bytes, 2) fails :damaged
  }
}
