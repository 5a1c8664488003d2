// Chooses how each frame of a shot is stored, and builds the frames' pictures again.
import ./arithmetic { Malformed }
import ./container
import ./container { BadFile, TooManyPixels }
import ./matte { Matte, Shape }
import ./scanning { Survey }
import ./shot { Body, Content, Shot, ShotWriter }

pub type Packer { writer: ShotWriter, last: Matte }

// Begins with the first frame.
pub fn Packer.new(name: [u8], take survey: Survey) -> Packer {
  var writer = ShotWriter.new(survey.picture.shape)
  (method, bytes) = container.encode(survey)
  writer.add(name, :whole(Body { method, bytes }))
  Packer { writer, last: take survey.picture }
}

pub fn Packer.shape(self) -> Shape { @last.shape }

pub fn Packer.add(edit self, name: [u8], take survey: Survey) {
  require survey.picture.shape == @shape()

  if survey.picture == @last {
    @writer.add(name, :held)
    return
  }

  (method, bytes) = container.encode(survey)
  @writer.add(name, :whole(Body { method, bytes }))
  @last = take survey.picture
}

pub fn Packer.finish(take self) -> List<u8> { (take @writer).finish() }

// Judges all but the bodies of a shot whose pictures are to be built.
pub fn admit(file: [u8], max_pixels: Int) -> Shot fails BadFile | TooManyPixels {
  shot = Shot.read(file)
  if shot.shape.area() > max_pixels { fail TooManyPixels { shape: shot.shape } }
  shot
}

// Calls visit with each frame's name and picture.
pub fn each_picture<E>(shot: Shot, visit: fn([u8], Matte) fails E) {
  var picture = Matte { shape: shot.shape, strips: [] }
  for frame in shot.frames {
    advance(edit picture, frame.content) catch Malformed(_) { fail BadFile.malformed_shot }
    visit(frame.name, picture)
  }
}

// Builds only the frames since the last whole one.
pub fn picture_at(shot: Shot, index: Int) -> Matte fails BadFile {
  start = shot.frames[..index + 1].find_last_where(frame => frame.content is :whole(_))
    else panic("the first frame is whole")

  var picture = Matte { shape: shot.shape, strips: [] }
  for frame in shot.frames[start..index + 1] {
    advance(edit picture, frame.content) catch Malformed(_) { fail BadFile.malformed_shot }
  }

  picture
}

// Changes one frame's picture into the next one's.
fn advance(edit picture: Matte, content: Content) fails Malformed {
  match content {
    :held => {}
    :whole(body) => picture = container.decode(body.method, picture.shape, body.bytes)
  }
}
