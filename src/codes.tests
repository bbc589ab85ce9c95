type Used = Int where -(1 << 23) <= it <= 1 << 23

test "a number reads back, and takes the bits that its size says" (n: Used, order: Order) {
  var out = Writer.new()
  put_signed(edit out, n, order)
  bytes = out.finish()
  var input = low_bits.reader(bytes)
  expect read_signed(edit input, order) == n
  expect input.position == signed_size(n, order)
}

test "a code that's too long is refused" {
  bytes: List<u8> = [0, 0, 0, 0, 255, 255, 255, 255, 255]
  var input = low_bits.reader(bytes)
  expect read_unsigned(edit input, 0) fails BadNumber {}
}
