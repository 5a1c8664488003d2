import ./pictures { Grid, Poster, Sketch, art, draw, pixels_of }

// What happens between one frame and the next.
type Change = hold | go_back(u8) | pan(u8) | paste(Sketch, left: u8, top: u8)

fn changed(frames: [Grid], change: Change) -> Grid {
  last = frames[frames.size - 1]
  match change {
    :hold => last
    :go_back(to) => frames[Int(to) % frames.size]
    :pan(step) => draw(last.width, last.height, (x, y) => last.at((x + step) % last.width, y))
    :paste(sketch, left, top) => {
      pasted = sketch.grid()
      draw(last.width, last.height, (x, y) => {
        (u, v) = (x - Int(left) % last.width, y - Int(top) % last.height)
        if 0 <= u < pasted.width and 0 <= v < pasted.height {
          pasted.at(u, v)
        } else {
          last.at(x, y)
        }
      })
    }
  }
}

data Film { first: Poster, changes: Changes }
type Changes = List<Change> where it.size <= 8

fn Film.surveys(self) -> List<Survey> {
  var frames: List<Grid> = [@first.grid()]
  for change in @changes { frames.push(changed(frames, change)) }
  frames.map(grid => grid.survey())
}

fn name_of(index: Int) -> Text { "{index.zero_pad(3)}.pgm" }

fn packed(surveys: [Survey]) -> List<u8> {
  var packer = Packer.new(name_of(0), surveys[0])
  for i in 1..surveys.size { packer.add(name_of(i), surveys[i]) }
  packer.finish()
}

fn expect_frames_come_back(surveys: [Survey]) {
  file = packed(surveys)
  shot = Shot.read(file)
  var count = 0
  each_picture(shot, (name, picture) => {
    expect name == name_of(count).bytes and picture == surveys[count].picture
    expect picture_at(shot, count) == picture
    count += 1
  })

  expect count == surveys.size
}

test "every frame comes back, alone or with the rest" (film: Film) {
  expect_frames_come_back(film.surveys())
}

test "a frame is held exactly when it has the pixels of the one before" (film: Film) {
  surveys = film.surveys()
  file = packed(surveys)
  for i, frame in Shot.read(file).frames {
    is_same = i > 0 and pixels_of(surveys[i].picture) == pixels_of(surveys[i - 1].picture)
    expect (frame.content is :held) == is_same
  }
}

test "a frame costs at most its name and 16 bytes, and its own file unless it's held" (film: Film) {
  set_time_limit(120s)
  surveys = film.surveys()
  var size = 0
  for i, survey in surveys {
    is_held = i > 0 and survey.picture == surveys[i - 1].picture
    limit = size + name_of(i).size + 16 + if is_held { 0 } else { container.compress(survey).size }
    size = packed(surveys[..i + 1]).size
    expect size <= limit
  }
}

test "the limit is on each frame, and comes after the checksum" {
  file = packed([art("aab acb").survey(), art("aab dcb").survey()])
  expect admit(file, max_pixels: 6).frames.size == 2
  expect admit(file, max_pixels: 5) fails TooManyPixels { .. }
  expect admit(file + [0], max_pixels: 5) fails :bad_checksum
}
