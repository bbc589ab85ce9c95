// Exp-Golomb codes, which are short for small numbers.
//
// To write n with the order k, add 2^k to it, and let w be the position of the sum's top bit. Write
// w - k zeros, a one, and then the w bits below the top one. A signed number is first mapped to
// 0, 1, 2, 3, 4… from 0, 1, -1, 2, -2…

import cursor
import cursor/low_bits { Reader, Writer }

pub type Order = Int where 0 <= it <= 8
pub type Unsigned = Int where 0 <= it < 1 << 26
pub type Signed = Int where -(1 << 25) < it <= 1 << 25

// A code is longer than any that the format uses, or stands for a number that's out of range.
pub data BadNumber {}

pub fn put_flag(edit out: Writer, flag: Bool) { out.put(Int(flag), 1) }

pub fn read_flag(edit input: Reader) -> Bool fails cursor.Error { input.unsigned(1) == 1 }

pub fn unsigned_size(n: Unsigned, order: Order) -> Int { 2 * top_bit(n, order) - order + 1 }

pub fn put_unsigned(edit out: Writer, n: Unsigned, order: Order) {
  width = top_bit(n, order)
  out.unary(u32(width - order))
  out.put(n + (1 << order), width)
}

pub fn read_unsigned(edit input: Reader, order: Order) -> Unsigned {
  zeros = input.unary()
  if zeros > 25 - order { fail BadNumber {} }
  width = zeros + order
  (1 << width) - (1 << order) + input.unsigned(width)
}

pub fn signed_size(n: Signed, order: Order) -> Int { unsigned_size(folded(n), order) }

pub fn put_signed(edit out: Writer, n: Signed, order: Order) {
  put_unsigned(edit out, folded(n), order)
}

pub fn read_signed(edit input: Reader, order: Order) -> Signed {
  code = read_unsigned(edit input, order)
  if code % 2 == 1 { (code + 1) / 2 } else { -(code / 2) }
}

fn top_bit(n: Unsigned, order: Order) -> Int { u64(n + (1 << order)).bit_width() - 1 }

fn folded(n: Signed) -> Unsigned {
  if n > 0 { 2 * n - 1 } else { -2 * n }
}
