// Compares names from the left, a step at a time. Where both have a digit, their whole runs of
// digits are compared as numbers, and everywhere else their bytes are. Returns -1 if the first name
// comes first, 1 if the second does, or 0 for a tie.
fn plain_compare(first: [u8], second: [u8]) -> Int {
  if first.is_empty() or second.is_empty() { return (first.size - second.size).sign() }
  if not (first[0].is_digit() and second[0].is_digit()) {
    if first[0] != second[0] { return (Int(first[0]) - Int(second[0])).sign() }
    return plain_compare(first[1..], second[1..])
  }

  (m, n) = (digit_count(first), digit_count(second))
  (left, right) = (concat(["0".repeat(n), first[..m]]), concat(["0".repeat(m), second[..n]]))
  if left == right { plain_compare(first[m..], second[n..]) } else if left < right { -1 } else { 1 }
}

fn digit_count(name: [u8]) -> Int { name.find_where(byte => not byte.is_digit()) else name.size }

fn expect_plain_order(first: [u8], second: [u8]) {
  order = plain_compare(first, second)
  expect (number_key(first) == number_key(second)) == (order == 0)
  expect (sort_key(first) < sort_key(second)) == (order < 0 or (order == 0 and first < second))
}

test "names in order, worked by hand" {
  names = [
    "c9_2", "c9_10", "c10_2", "m.", "m.-3", "m.-4", "m.0", "m.00", "m.01", "m.1", "m.1.5", "m.1.10",
    "m.1a", "m.01b", "m.8", "m.10", "m.011", "m.99999999999999999999", "m.100000000000000000000",
    "m.a", "m.٣",
  ]

  for j in 0..names.size {
    for i in 0..j { expect sort_key(names[i]) < sort_key(names[j]) }
  }
}

// A slash and a colon are the bytes on each side of the digits.
test "all short names compare as they do in the plain version" {
  var names: List<Text> = [""]
  for i in 0..31 {
    for last in ["/", "0", "1", "9", ":"] { names.push(names[i] + last) }
  }

  for first in names {
    for second in names { expect_plain_order(first, second) }
  }
}

type Piece = zeros(Length) | nines(Length) | number(u8) | byte(u8)
type Length = Int where 0 <= it <= 30

fn name_of(pieces: [Piece]) -> List<u8> {
  pieces.flat_map(piece => match piece {
    :zeros(length) => "0".repeat(length).into_bytes()
    :nines(length) => "9".repeat(length).into_bytes()
    :number(number) => "{number}".into_bytes()
    :byte(byte) => List.filled(1, byte)
  })
}

test "long names do too" (start: List<Piece>, first: List<Piece>, second: List<Piece>) {
  expect_plain_order(name_of(start + first), name_of(start + second))
}

test "a number with one more digit comes later, however long it is" {
  for length in 1..600 {
    expect sort_key("9".repeat(length) + "z") < sort_key("1" + "0".repeat(length))
  }
}
