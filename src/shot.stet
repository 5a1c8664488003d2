// The file of a shot, which is a list of named frames that all have one shape.
//
//   3 bytes    "FCS"
//   1 byte     the format's version, which is 1
//   1 byte     the samples in a pixel, 1 or 3
//   3 varints  the width, the height and the maximum sample, in LEB128
//   the frames, in the order of frame_order.stet, or in older shots that of their names' bytes
//   4 bytes    the CRC-32 of all that comes before, lowest byte first
//
// A frame is:
//
//   a varint   the length of its name, and then the name
//   1 byte     0 if it's held, and then there's no more, 1 if it's whole, or 2 if it's a patch
//   a varint   for a patch only, its clear label
//   1 byte     the method, as in a picture's file
//   a varint   the length of its body, and then the body, as in a picture's file
import leb128
import ./container { BadFile, Body }
import ./frame_order { number_key, sort_key }
import ./matte { Label, Shape }

pub type Content =
  | held  // the same pixels as the frame before
  | whole(Body<[u8]>)
  | patch(Body<[u8]>, clear: Label)  // laid over the frame before

const held_code = 0
const whole_code = 1
const patch_code = 2

pub data Frame { name: [u8], content: Content }

pub type Shot { pub readonly shape: Shape, pub readonly frames: List<Frame> }
  claim @frames.size > 0, @frames[0].content is :whole(_)

  // However its file was forged, no frame's name leads out of a folder, or is another frame's.
  claim every frame in @frames { stays_in_folder(frame.name) }
  claim have_distinct_names(@frames)

spec fn have_distinct_names(frames: [Frame]) -> Bool {
  every j in 0..frames.size {
    every i in 0..j { frames[i].name != frames[j].name }
  }
}

pub spec fn stays_in_folder(name: [u8]) -> Bool {
  name.size > 0 and name[0] != '.' and every byte in name { byte != '/' and byte != 0 }
}

// Whether a file of this name is meant as a frame.
pub fn is_picture_name(name: [u8]) -> Bool {
  ending = name.slice(name.size - 4, name.size) else return false
  not name.starts_with(".")
    and [".pgm", ".ppm", ".pnm"].any(known => ending.equals_no_case_ascii(known))
}

// Whether a shot can have a frame of this name.
pub fn is_frame_name(name: [u8]) -> Bool {
  claim if result { stays_in_folder(name) }

  is_picture_name(name) and not name.has('/') and is_printable(name)
}

fn is_printable(name: [u8]) -> Bool {
  text = name.utf8() else return false
  name.all(byte => byte >= ' ') and not text.chars.any(char => Int(char) is 0x7f..=0x9f)
}

// Judges all but the frames' bodies.
pub fn Shot.read(file: [u8]) -> Shot fails BadFile {
  contents = container.checked_contents(file, :shot)
  (shape, listed) = container.read_shape(contents) else fail :malformed_shot
  Shot { shape, frames: read_frames(listed) else fail :malformed_shot }
}

fn read_frames(bytes: [u8]) -> List<Frame>? {
  var frames = List<Frame>(), at = 0
  while at < bytes.size {
    name = try read_counted(bytes, edit at)
    if not is_frame_name(name) { return none }
    frames.push(Frame { name, content: try read_content(bytes, edit at) })
  }

  if not is_in_byte_order(frames) and not is_in_number_order(frames) { return none }
  if (try frames.first()).content is :whole(_) { frames } else { none }
}

fn is_in_byte_order(frames: [Frame]) -> Bool {
  claim if result { have_distinct_names(frames) }

  every i in 1..frames.size { frames[i - 1].name < frames[i].name }
}

fn is_in_number_order(frames: [Frame]) -> Bool {
  claim if result { have_distinct_names(frames) }

  for at in 1..frames.size {
    invariant every j in 0..min(at, frames.size) {
      every i in 0..j { sort_key(frames[i].name) < sort_key(frames[j].name) }
    }

    if sort_key(frames[at - 1].name) >= sort_key(frames[at].name) { return false }
  }

  true
}

fn read_content(bytes: [u8], edit at: Int) -> Content? {
  match try read_byte(bytes, edit at) {
    shot.held_code => :held
    shot.whole_code => :whole(try read_body(bytes, edit at))
    shot.patch_code => {
      clear = try Label.of(try leb128.read(bytes, edit at))
      :patch(try read_body(bytes, edit at), clear)
    }
    else => none
  }
}

fn read_body(bytes: [u8], edit at: Int) -> Body<[u8]>? {
  method = try container.read_method(try read_byte(bytes, edit at))
  Body { method, bytes: try read_counted(bytes, edit at) }
}

fn read_byte(bytes: [u8], edit at: Int) -> u8? {
  byte = try bytes.get(at)
  at += 1
  byte
}

fn read_counted(bytes: [u8], edit at: Int) -> [u8]? {
  size = try Size.of(try leb128.read(bytes, edit at))
  counted = try bytes.slice(at, at + size)
  at += size
  counted
}

// Finds the frame of this name, or else the only one whose name differs just in leading zeros.
pub fn Shot.find(self, name: [u8]) -> Int? {
  // A frame's own name never gives another frame, however alike their numbers are.
  claim every i, frame in @frames {
    if frame.name == name { result == i }
  }

  // Any other name gives a frame exactly when that one alone has its numbers.
  claim if every frame in @frames { frame.name != name } {
    every i in 0..@frames.size {
      (result == i) == every j in 0..@frames.size {
        (number_key(@frames[j].name) == number_key(name)) == (j == i)
      }
    }
  }

  if @frames.find_where(frame => frame.name == name) is some(exact) { return exact }

  key = number_key(name)
  first = try @frames.find_where(frame => number_key(frame.name) == key)
  if @frames[first + 1..].any(frame => number_key(frame.name) == key) { none } else { first }
}

pub type ShotWriter { file: List<u8> }

pub spec fn ShotWriter.size(self) -> Int { @file.size + container.checksum_size }

pub fn ShotWriter.new(shape: Shape) -> ShotWriter {
  var file = container.signature(:shot)
  container.put_shape(edit file, shape)
  ShotWriter { file }
}

pub fn ShotWriter.add(edit self, name: [u8], content: Content) {
  put_counted(edit @file, name)
  match content {
    :held => @file.push(held_code)
    :whole(body) => {
      @file.push(whole_code)
      put_body(edit @file, body)
    }
    :patch(body, clear) => {
      @file.push(patch_code)
      leb128.put(edit @file, u64(clear))
      put_body(edit @file, body)
    }
  }
}

pub fn ShotWriter.finish(take self) -> List<u8> {
  claim result.size == (old self).size()

  container.put_checksum(edit @file)
  take @file
}

fn put_body(edit file: List<u8>, body: Body<[u8]>) {
  file.push(body.method.code)
  put_counted(edit file, body.bytes)
}

fn put_counted(edit file: List<u8>, bytes: [u8]) {
  claim file.size <= old file.size + bytes.size + if bytes.size < 1 << 28 { 4 } else { 9 }

  leb128.put(edit file, u64(bytes.size))
  file.extend(bytes)
}
