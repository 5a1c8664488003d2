// Chooses how each frame of a shot is stored, and builds the frames' pictures again.
import ./arithmetic { Malformed }
import ./container { BadFile, Body, TooManyPixels, borrowed, file_size, is_within }
import ./counts { count_is_full }
import ./matte { Label, Matte, Shape }
import ./patches { patch_shape }
import ./scanning { Survey }
import ./shot { Content, Shot, ShotWriter }

// A frame that's taken alone needs the last whole drawing, and at most this many patches.
const max_patches = 19

pub type Packer {
  writer: ShotWriter,
  last: Matte,
  patch_count: Int = 0,  // since the last whole drawing
}

pub spec fn Packer.size(self) -> Int { @writer.size() }

// A name's length takes more bytes beyond this. No disk allows one that's nearly so long.
spec fn is_short(name: [u8]) -> Bool { name.size < 1 << 28 }

// Begins with the first frame.
pub fn Packer.new(name: [u8], take survey: Survey) -> Packer {
  // A shot of one frame takes at most that frame's own file, its name and 16 bytes.
  claim any container.encode(given, _) returned body {
    given.picture == old survey.picture
      and if is_short(name) {
        result.size() <= file_size(given.picture.shape, body.bytes) + name.size + 16
      }
  }

  var writer = ShotWriter.new(survey.picture.shape)
  writer.add(name, :whole(borrowed(container.encode(survey))))
  Packer { writer, last: take survey.picture }
}

pub fn Packer.shape(self) -> Shape { @last.shape }

pub fn Packer.add(edit self, name: [u8], take survey: Survey) {
  require survey.picture.shape == @shape()

  // A frame adds at most its name and 16 bytes, and its own file's size unless it's held.
  claim if old survey.picture == old @last {
    @size() <= (old self).size() + name.size + 16
  } else {
    any container.encode(given, _) returned body {
      given.picture == old survey.picture
        and @size()
          <= (old self).size() + file_size(given.picture.shape, body.bytes) + name.size + 16
    }
  }

  if survey.picture == @last {
    @writer.add(name, :held)
    return
  }

  whole = container.encode(survey)
  if @coded_patch(survey, whole) is some((patch, clear)) and patch.bytes.size < whole.bytes.size {
    @writer.add(name, :patch(borrowed(patch), clear))
    @patch_count += 1
  } else {
    @writer.add(name, :whole(borrowed(whole)))
    @patch_count = 0
  }

  @last = take survey.picture
}

// Returns the patch's body and its clear label, if one is worth trying.
fn Packer.coded_patch(self, survey: Survey, whole: Body<List<u8>>) -> (Body<List<u8>>, Label)? {
  if @patch_count == max_patches { return none }
  patch = try patches.between(@last, survey)
  if not patch.is_promising(survey, whole) { return none }

  // Speckle's borders take several times as long to decode as its row runs, so a patch of them
  // could be much slower than the whole drawing.
  body = match whole.method {
    :borders => container.encode(patch.survey)
    :row_runs => container.encode_by(:row_runs, patch.survey)
  }

  (body, patch.clear)
}

pub fn Packer.finish(take self) -> List<u8> {
  claim result.size == (old self).size()

  (take @writer).finish()
}

// Judges all but the bodies of a shot whose pictures are to be built.
pub fn admit(file: [u8], max_pixels: Int) -> Shot fails BadFile | TooManyPixels {
  claim if succeeds { is_within(result.shape, max_pixels) }

  shot = Shot.read(file)
  if shot.shape.area() > max_pixels { fail TooManyPixels { shape: shot.shape, max_pixels } }
  shot
}

// Calls visit with each frame's name and picture.
pub inline fn each_picture<E>(shot: Shot, visit: fn([u8], Matte) fails E) {
  var picture = Matte { shape: shot.shape, strips: [] }
  for frame in shot.frames {
    invariant picture.shape == shot.shape, picture.can_be_painted()

    advance(edit picture, frame.content) catch Malformed(_) { fail BadFile.malformed_shot }
    visit(frame.name, picture)
  }
}

// Builds only the frames since the last whole one.
pub fn picture_at(shot: Shot, index: Int) -> Matte fails BadFile {
  require 0 <= index < shot.frames.size
  claim if succeeds { result.can_be_painted() }

  start = shot.frames[..index + 1].find_last_where(frame => frame.content is :whole(_))
    else panic("the first frame is whole")

  var picture = Matte { shape: shot.shape, strips: [] }
  for frame in shot.frames[start..index + 1] {
    invariant picture.shape == shot.shape, picture.can_be_painted()

    advance(edit picture, frame.content) catch Malformed(_) { fail BadFile.malformed_shot }
  }

  picture
}

// Changes one frame's picture into the next one's.
fn advance(edit picture: Matte, content: Content) fails Malformed {
  proved require picture.can_be_painted()
  claim never panics except [count_is_full]
  claim picture.shape == old picture.shape, picture.can_be_painted()

  match content {
    :held => {}
    :whole(body) => picture = container.decode(picture.shape, body)
    :patch(body, clear) => {
      patch = container.decode(patch_shape(picture.shape), body)
      picture = patches.apply(picture, patch, clear)
    }
  }
}
