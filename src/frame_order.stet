// Compares frames' names, with each run of digits read as a number.

const digits = ascii_set("0123456789")

// Names that differ only in leading zeros have the same key, and the other keys are in the order of
// their names. Each number loses its leading zeros, and gets its length in front.
pub fn number_key(name: [u8]) -> List<u8> {
  var key = List<u8>(), at = 0
  while at < name.size {
    if digits.has(name[at]) {
      start = name.skip(at, "0")
      at = name.skip(start, digits)
      put_length(edit key, at - start)
      key.extend(name[start..at])
    } else {
      key.push(name[at])
      at += 1
    }
  }

  key
}

// Writes digits that add up to the length, so 20 is "992". A greater length sorts later, and since
// these are digits, a number compares with any other byte as its own first digit would.
fn put_length(edit key: List<u8>, length: Size) {
  key.grow_by(length / 9, '9')
  key.push('0' + u8(length % 9))
}

// The order of a shot's frames. Names with the same numbers go by their bytes, so that none tie.
pub fn sort_key(name: [u8]) -> (List<u8>, [u8]) { (number_key(name), name) }
