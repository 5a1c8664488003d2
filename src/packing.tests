import random
import ./pictures { Grid, Poster, Sketch, art, draw, noise, pixels_of, survey_of }

// What happens between one frame and the next.
type Change = hold | go_back(u8) | pan(u8) | paste(Sketch, left: u8, top: u8)

fn changed(frames: [Grid], change: Change) -> Grid {
  last = frames[frames.size - 1]
  match change {
    :hold => last
    :go_back(to) => frames[Int(to) % frames.size]
    :pan(step) => draw(last.width, last.height, (x, y) => last.at((x + step) % last.width, y))
    :paste(sketch, left, top) => {
      pasted = sketch.grid()
      draw(last.width, last.height, (x, y) => {
        (u, v) = (x - Int(left) % last.width, y - Int(top) % last.height)
        if 0 <= u < pasted.width and 0 <= v < pasted.height {
          pasted.at(u, v)
        } else {
          last.at(x, y)
        }
      })
    }
  }
}

data Film { first: Poster, changes: Changes }
type Changes = List<Change> where it.size <= 8

fn Film.surveys(self) -> List<Survey> {
  var frames: List<Grid> = [@first.grid()]
  for change in @changes { frames.push(changed(frames, change)) }
  frames.map(grid => grid.survey())
}

fn name_of(index: Int) -> Text { "{index.zero_pad(3)}.pgm" }

fn packed(surveys: [Survey]) -> List<u8> {
  var packer = Packer.new(name_of(0), surveys[0])
  for i in 1..surveys.size { packer.add(name_of(i), surveys[i]) }
  packer.finish()
}

fn expect_frames_come_back(surveys: [Survey]) {
  file = packed(surveys)
  shot = Shot.read(file)
  var count = 0
  each_picture(shot, (name, picture) => {
    expect name == name_of(count).bytes and picture == surveys[count].picture
    expect picture_at(shot, count) == picture
    count += 1
  })

  expect count == surveys.size
}

test "every frame comes back, alone or with the rest" (film: Film) {
  expect_frames_come_back(film.surveys())
}

test "a frame is held exactly when it has the pixels of the one before" (film: Film) {
  surveys = film.surveys()
  file = packed(surveys)
  for i, frame in Shot.read(file).frames {
    is_same = i > 0 and pixels_of(surveys[i].picture) == pixels_of(surveys[i - 1].picture)
    expect (frame.content is :held) == is_same
  }
}

test "a frame costs at most its name and 16 bytes, and its own file unless it's held" (film: Film) {
  set_time_limit(120s)
  surveys = film.surveys()
  var size = 0
  for i, survey in surveys {
    is_held = i > 0 and survey.picture == surveys[i - 1].picture
    limit = size + name_of(i).size + 16 + if is_held { 0 } else { container.compress(survey).size }
    size = packed(surveys[..i + 1]).size
    expect size <= limit
  }
}

test "the limit is on each frame, and comes after the checksum" {
  file = packed([art("aab acb").survey(), art("aab dcb").survey()])
  expect admit(file, max_pixels: 6).frames.size == 2
  expect admit(file, max_pixels: 5) fails TooManyPixels { .. }
  expect admit(file + [0], max_pixels: 5) fails :bad_checksum
}

test "every 20th drawing is whole, however long each is held" {
  set = noise(60, 3, labels: 4)
  shown = each(1, 3)
  surveys = List.filled_by(50 * shown, i => {
    draw(60, 3, (x, y) => if x == i / shown { 9 } else { set.at(x, y) }).survey()
  })

  expect_frames_come_back(surveys)
  file = packed(surveys)
  for i, frame in Shot.read(file).frames {
    expect (frame.content is :whole(_)) == (i % (20 * shown) == 0)
  }
}

// Rings of ink on paper.
fn rings(width: Int, count: Int, seed: Int) -> Grid {
  var rng = random.new(seed), grid = draw(width, 128, (_, _) => 0)
  for _ in 0..count {
    (middle, level, radius) = (rng.below(width), rng.below(128), 6 + rng.below(20))
    for y in max(level - radius, 0)..min(level + radius, 128) {
      for x in max(middle - radius, 0)..min(middle + radius, width) {
        distance = ((x - middle).pow(2) + (y - level).pow(2)).isqrt()
        if radius - 3 <= distance < radius { grid.pixels[y * width + x] = 1 }
      }
    }
  }

  grid
}

type Dress = level | upright | slanting | checked | inked
type Gauge = Int where 1 <= it <= 4

test "however finely a figure is drawn, the set around it isn't paid for again" (
  dress: Dress,
  gauge: Gauge,
  step: Gauge,
  seed: u8,
) {
  set_time_limit(120s)
  (set, strokes) = (rings(640, 60, seed), rings(200, 4 * gauge, 256 + Int(seed)))
  frames = [0, Int(step)].map(moved => draw(640, 128, (x, y) => {
    (u, v) = (x - 2 * moved, y - moved)
    if not (0 <= u < 200 and 0 <= v < 124) { return set.at(x, y) }
    match dress {
      :level => 2 + v / gauge % 2
      :upright => 2 + u / gauge % 2
      :slanting => 2 + (u + v) / gauge % 2
      :checked => 2 + (u / gauge + v / gauge) % 2
      :inked => strokes.at(u, v)
    }
  }))

  // The part of the second frame that the figure has passed over, and the rest. Each is coded by
  // the frame's own method, to find its share of the frame's file.
  surveys = frames.map(frame => frame.survey())
  method = container.encode(surveys[1]).method
  [near, far] = [true, false].map(is_near => {
    part = draw(640, 128, (x, y) => if (x < 208) == is_near { frames[1].at(x, y) } else { 9 })
    container.encode_by(method, part.survey()).bytes.size
  }) else panic("there are two")

  if near > far { return }  // No patch could halve this one.
  expect packed(surveys).size - packed(surveys[..1]).size <= near + far / 4
}

test "a patch on speckle is stored as row runs, though its borders would be smaller" {
  set = noise(100, 100, labels: 2)
  after = draw(100, 100, (x, y) => if x * x + y * y < 1600 { 7 } else { set.at(x, y) })
  surveys = [set.survey(), after.survey()]
  patch = patches.between(surveys[0].picture, surveys[1]) else panic("most of it is still")
  expect container.encode(patch.survey).method == :borders

  file = packed(surveys)
  expect Shot.read(file).frames[1].content is :patch(Body { method: :row_runs, .. }, _)
  expect_frames_come_back(surveys)
}

test "a forged shot is refused, or gives whole pictures" (film: Film, at: u16, byte: u8) {
  var file = packed(film.surveys())
  file.truncate(file.size - container.checksum_size)
  file[file.size - 1 - Int(at) % file.size] = byte
  container.put_checksum(edit file)

  shot = admit(file, max_pixels: 100_000) catch _ { return }
  each_picture(shot, (_, picture) => {
    expect (survey_of(shot.shape, pixels_of(picture)) catch _ {
      panic("a sample is too large")
    }).picture == picture
  }) catch e {
    expect e == :malformed_shot
  }
}
