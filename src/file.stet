// The file that's sent:
//
//   1 byte    0xD1, which names this format
//   bits      packed lowest first, and padded with zeros to a whole byte:
//               the grid's width and height, each less 1, as codes of order 6 (codes.stet)
//               the sloping patches (relief.stet)
//               a 1 before each fairway (fairway.stet), or a 0 if there are none
//   4 bytes   the CRC-32 of all that, lowest byte first. A flipped bit could otherwise add water

import crc
import cursor/low_bits { Reader, Writer }
import ./codes { BadNumber, put_flag, put_unsigned, read_flag, read_unsigned, unsigned_size }
import ./fairway { Fairway }
import ./grid { Grid, Side }
import ./patch { Patch }
import ./relief { Node }

const tag: u8 = 0xD1
const side_order = 6
const checksum_size = 4

pub type DecodeError = wrong_format | damaged | too_many_cells(Int)

DecodeError is Shown {
  fn text(self) -> Text {
    match self {
      :wrong_format => "this isn't a file of soundings"
      :damaged => "the file is damaged or incomplete"
      :too_many_cells(count) => "the chart has {count} cells, which is more than max_cells"
    }
  }
}

// Returns how many bits a file takes, apart from its patches, its fairways and its padding. That
// includes the flag before each fairway, or the one that says there are none.
pub fn frame_size(whole: Patch, fairway_count: Size = 0) -> Int {
  sides = unsigned_size(whole.width - 1, side_order) + unsigned_size(whole.height - 1, side_order)
  8 + sides + max(fairway_count, 1) + 8 * checksum_size
}

pub fn write(whole: Patch, nodes: [Node], fairways: [Fairway] = []) -> List<u8> {
  var out = Writer.append_to([tag])
  put_unsigned(edit out, whole.width - 1, side_order)
  put_unsigned(edit out, whole.height - 1, side_order)
  relief.write(edit out, nodes, whole)
  if fairways.is_empty() { put_flag(edit out, false) }
  for flats in fairways {
    put_flag(edit out, true)
    flats.write(edit out, whole)
  }

  var bytes = out.finish()
  bytes.put_le32(crc.crc32(0, bytes))
  bytes
}

// Whether the last four bytes are the checksum of all the others.
pub spec fn is_sealed(bytes: [u8]) -> Bool {
  bytes.size >= 4 and bytes.le32(bytes.size - 4) == crc.crc32(0, bytes[..bytes.size - 4])
}

pub fn read(bytes: [u8], max_cells: Int) -> Grid fails DecodeError {
  if bytes.first() is some(first) and first != tag { fail :wrong_format }
  end = bytes.size - checksum_size
  if end < 1 or bytes.le32(end) != crc.crc32(0, bytes[..end]) { fail :damaged }

  var input = low_bits.reader(bytes[1..end])
  width = read_side(edit input) catch _ { fail :damaged }
  height = read_side(edit input) catch _ { fail :damaged }
  if width * height > max_cells { fail :too_many_cells(width * height) }

  var chart = Grid.new(width, height)
  paint(edit input, edit chart) catch _ { fail :damaged }
  if input.align() != 0 or input.remaining() > 0 { fail :damaged }
  chart
}

// Returns the chart in a file that was made from this survey.
pub fn read_back(bytes: [u8], survey: Grid) -> Grid {
  read(bytes, survey.cells.size) catch e { panic("the encoder can't read its own file: {e}") }
}

fn read_side(edit input: Reader) -> Side {
  Side.of(read_unsigned(edit input, side_order) + 1) else fail BadNumber {}
}

fn paint(edit input: Reader, edit chart: Grid) {
  relief.paint(edit input, edit chart)
  if read_flag(edit input) { fairway.paint(edit input, edit chart) }
}
