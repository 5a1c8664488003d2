// These tests run the real main on a simulated machine.
import file_details
import sim
import server/scenarios {
  CommandResult, check_all_or_nothing, check_concurrent, read_file, read_file_bytes, run_command,
  main_host, start_command, write_file,
}
import ./shot { Body, ShotWriter }

const ring = "P5\n5 4\n255\n......###..#o#..###."

// Runs a test's commands on a machine that starts with these files.
fn with_tool(scene: fn()) {
  files: [(Str, [u8])] = [("ring.pgm", ring), ("dot.pgm", "P5\n1 1\n255\n."), ("out", "old")]
  scenarios.run(main, autostart: false, files: files, () => {
    expect run_command("encode ring.pgm ring.fcb") == CommandResult {}
    scene()
  })
}

fn refusal(exit_code: Int, message: Str) -> CommandResult {
  CommandResult { exit_code, stderr: "fcb: {message}\n" }
}

test "a picture comes back, from a file or from standard input" with scenarios {
  with_tool(() => {
    expect run_command("decode ring.fcb out") == CommandResult {} and read_file("out") == ring
    file = read_file_bytes("ring.fcb") else panic("it was just saved")
    expect run_command("decode - -", input: file) == CommandResult { stdout: ring }
  })
}

test "every kind of pixel comes back" with scenarios {
  picture = each("P5\n2 1\n65535\nabac", "P6\n2 1\n255\nabcabd", "P6\n1 2\n65535\nabcdefabcdeg")
  with_tool(() => {
    expect run_command("encode - out", input: picture) == CommandResult {}
    expect run_command("decode out -") == CommandResult { stdout: picture }
  })
}

test "a refusal has its exit code, and leaves the files alone" with scenarios {
  with_tool(() => {
    expect run_command("encode ring.fcb out")
      == refusal(1, "ring.fcb: it isn't a binary PGM or PPM picture")
    expect run_command("encode - out", input: "P5 2 1 97 ab")
      == refusal(1, "-: the pixel at (1, 0) is above the header's maximum")
    expect run_command("decode ring.pgm out") == refusal(1, "ring.pgm: it isn't a compressed matte")
    expect run_command("decode gone out") == refusal(2, "gone: no such file or folder")
    expect run_command("encode ring.pgm ./ring.pgm")
      == refusal(2, "./ring.pgm: the output would replace the input")
    expect run_command("decode ring.fcb gone/out") == refusal(3, "gone/out: no such file or folder")
    expect run_command("encode ring.pgm").exit_code == 2
    expect read_file("out") == "old" and read_file("ring.pgm") == ring
  })
}

fn too_large(name: Str, size: Str, limit: Int) -> CommandResult {
  reason = "its picture is {size} pixels, which is over the limit of {limit}"
  refusal(1, "{name}: {reason} (raise it with --max-pixels)")
}

test "a picture of exactly the limit is decoded, and a color pixel counts once" with scenarios {
  picture = "P6\n3 2\n255\nredredskyredinksky"
  with_tool(() => {
    write_file("a.ppm", picture)
    expect run_command("encode a.ppm a.fcb") == CommandResult {}
    for output in ["-", "out", "new"] {
      expect run_command("decode --max-pixels 5 a.fcb {output}") == too_large("a.fcb", "3 x 2", 5)
    }

    expect read_file("out") == "old" and read_file("new") is none
    for limit in ["6", "9223372036854775807"] {
      expect run_command("decode --max-pixels {limit} a.fcb -") == CommandResult { stdout: picture }
    }

    expect run_command("decode --max-pixels 6 a.fcb out") == CommandResult {}
    expect read_file("out") == picture
  })
}

test "the limit comes after the checksum and before the body, and can be raised" with scenarios {
  start = "FCB\u{1}\u{1}\u{1}\u{1}\u{10000}\u{7}\u{1}A>PB"
  with_tool(() => {
    write_file("tall.fcb", start + "T2AB")
    write_file("hurt.fcb", start + "T2AC")
    expect run_command("decode tall.fcb -") == too_large("tall.fcb", "1 x 1879050352", 134_217_728)
    expect run_command("decode --max-pixels 1879050352 tall.fcb -")
      == refusal(1, "tall.fcb: its checksum is right, but it doesn't describe a picture")
    expect run_command("decode hurt.fcb -")
      == refusal(1, "hurt.fcb: it's damaged or cut short, since its checksum is wrong")
  })
}

test "a limit is a whole number from 1 to 2^63 - 1, and only for decoding" with scenarios {
  with_tool(() => {
    for limit in ["0", "-1", "9223372036854775808", "20.0", "1e3", "1,000", "many", ""] {
      done = run_command("decode --max-pixels={limit} ring.fcb out")
      expect done.exit_code == 2 and done.stdout == "" and done.stderr.contains("--max-pixels")
    }

    expect run_command("decode --max-pixels 0 ring.fcb out").exit_code == 2
    expect run_command("encode --max-pixels 20 ring.pgm out").exit_code == 2
    expect read_file("out") == "old"
  })
}

test "the help shows the limit's option and its default" with scenarios {
  with_tool(() => {
    help = run_command(each("--help", "decode --help")).stdout
    expect help.contains("--max-pixels N") and help.contains("({default_max_pixels} by default)")
  })
}

test "a path that can't be used has exit code 2 as the input, and 3 as the output" with scenarios {
  (command, good) = each(("encode", "ring.pgm"), ("decode", "ring.fcb"))
  too_long = "x".repeat(300)
  bad = each("folder", "folder/private", "gone/file", "out/file", too_long[..])
  with_tool(() => {
    write_file("folder/private", "old")
    main_host().edit_disk(disk => { disk.denied = ["folder/private"] })
    input = read_file_bytes(good) else panic("the machine has it")
    for (from, to, exit_code) in [(bad, "out", 2), (bad, "-", 2), (good, bad, 3), ("-", bad, 3)] {
      done = run_command("{command} {from} {to}", input)
      expect done.exit_code == exit_code and done.stderr.starts_with("fcb: {bad}: ")
    }
  })
}

test "input that begins wrongly is refused without waiting for its end" (start: List<u8>)
    with scenarios {
  (command, lead) = each(("encode", ""), ("encode", "P"), ("decode", ""), ("decode", "FCB"))
  input = concat([lead, start, [0; 4]])
  if ["P5", "P6", "FCB\u{1}"].any(right => input.starts_with(right)) { return }

  with_tool(() => {
    tool = start_command("{command} - out")
    tool.type_bytes(input)
    expect tool.wait_for_exit(1m) == 1
    expect tool.stderr() == run_command("{command} - out", input).stderr
  })
}

table Writer | arguments: Str {
  encode     | "encode dot.pgm ring.fcb"
  decode     | "decode ring.fcb out"
}

test "whatever fails, the output is the old file or the new one" with scenarios {
  with_tool(() => check_all_or_nothing(each(Writer.encode, Writer.decode).arguments))
}

test "two commands at once act as if one ran after the other" with scenarios {
  (first, second) = each(
    (Writer.encode.arguments, Writer.decode.arguments),
    ("encode dot.pgm out", "encode ring.pgm out"),
    ("decode dot.fcb out", Writer.decode.arguments),
  )

  with_tool(() => {
    expect run_command("encode dot.pgm dot.fcb") == CommandResult {}
    check_concurrent(first, second)
  })
}

// Runs the command, and calls `change` just before its file operation of this number, counting from
// 1. Also returns whether the command got that far.
fn run_with_change(
  arguments: Str,
  operation: Int,
  change: concurrent fn() fails io.Error,
) -> (CommandResult, Bool) {
  (done, changed) = sim.pause_at_file_operation(
    operation,
    1m,
    () => run_command(arguments),
    _ => change() catch e { panic("{e}") },
  )

  (done, changed is not none)
}

// With 128 rows, it's just large enough to have its strips read apart.
fn frame(height: Int, border: Int) -> Text {
  "P5\n4096 {height}\n255\n" + ("a".repeat(border) + "b".repeat(4096 - border)).repeat(height)
}

// Encodes the picture, and calls `change` before one of the tool's file operations. Returns what
// was saved, or none if the tool reported the change.
fn saved_despite(picture: Str, operation: Int, change: concurrent fn()) -> Text? {
  write_file("frame.pgm", picture)
  (done, has_changed) = run_with_change("encode frame.pgm out", operation, change)
  if operation == max_encode_operations { expect not has_changed }  // So none was left out.
  if done != CommandResult {} {
    expect done == refusal(2, "frame.pgm: it has changed since it was read")
    expect read_file("out") == "old" and has_changed
    return none
  }

  back = run_command("decode out -")
  expect back.exit_code == 0
  back.stdout
}

const max_encode_operations = 40

test "a picture that's rewritten while it's read is saved whole, or not at all" with scenarios {
  set_time_limit(120s)
  height = each(8, 128)
  (first, second) = (frame(height, 100), frame(height, each(0, 200)))
  with_tool(() => {
    saved =
      saved_despite(first, each(1..=max_encode_operations), () => write_file("frame.pgm", second))
    expect saved is none or saved == first or saved == second
  })
}

// A write through a mapping is like this, and so is the rest of one that had already begun.
test "if a rewrite keeps the file's time, each row that's saved is one that it had" with scenarios {
  set_time_limit(120s)
  first = frame(128, 100)
  end = first.size - 4096 * each(0, 64, 65, 127)  // The rewrite stops this many rows short.
  second = frame(128, each(0, 200))[..end] + first[end..]
  with_tool(() => {
    saved = saved_despite(first, each(1..=max_encode_operations), () => {
      main_host().edit_disk(disk => { disk.files["frame.pgm"] = copy second.bytes })
    }) else return

    expect saved.size == first.size
    for at in first.size - 128 * 4096..first.size by 4096 {
      row = saved[at..at + 4096]
      expect row == first[at..at + 4096] or row == second[at..at + 4096]
    }
  })
}

const drawing = "P5\n3 2\n255\naabacb"
const next_drawing = "P5\n3 2\n255\naabdcb"

// Runs a test's commands on a machine with a folder of frames, s, and its shot, s.fcb.
fn with_shot(scene: fn()) {
  files: [(Str, [u8])] = [
    ("s/m.08.pgm", drawing),
    ("s/m.09.pgm", "P5 # again\n3 2\n255\naabacb"),
    ("s/m.10.pgm", next_drawing),
    ("s/m.11.pgm", drawing),
    ("s/notes.txt", "no picture"),
    ("s/.m.07.pgm", "no picture"),
    ("s/old/m.01.pgm", "P5\n1 1\n255\nz"),
    ("s/older.pgm/m.01.pgm", "P5\n1 1\n255\nz"),
    ("out", "old"),
  ]

  scenarios.run(main, autostart: false, files: files, () => {
    expect run_command("pack s s.fcb") == CommandResult {}
    scene()
  })
}

const listing = "P5 3 2 255\nnew m.08.pgm\nheld m.09.pgm\nnew m.10.pgm\nnew m.11.pgm\n"

test "a shot lists its frames, from a file or from standard input" with scenarios {
  with_shot(() => {
    expect run_command("list s.fcb") == CommandResult { stdout: listing }
    file = read_file_bytes("s.fcb") else panic("it was just saved")
    expect run_command("list -", input: file) == CommandResult { stdout: listing }
  })
}

test "packing names the first frame at fault, and leaves the output alone" with scenarios {
  unlike = "but the first frame is P5 3 2 255"
  faults: List<(Str, Text)> = [
    ("P5\n3 2\n254\naabacb", "it's P5 3 2 254, {unlike}"),
    ("P5\n2 2\n255\naaba", "it's P5 2 2 255, {unlike}"),
    ("P5\n3 1\n255\naab", "it's P5 3 1 255, {unlike}"),
    ("P6\n3 2\n255\nredredskyredinksky", "it's P6 3 2 255, {unlike}"),
    ("P5\n3 2\n255\naab", "it's cut short"),
  ]

  with_shot(() => {
    write_file("mixed/a.pgm", drawing)
    write_file("mixed/b\u{7f}.pgm", drawing)
    write_file("mixed/c.pgm", "P5\n2 3\n255\naabacb")
    for (picture, reason) in faults {
      write_file("mixed/b.pgm", picture)
      for output in ["-", "out"] {
        expect run_command("pack mixed {output}") == refusal(1, "mixed/b.pgm: {reason}")
      }
    }

    write_file("mixed/b.pgm", drawing)
    expect run_command("pack mixed out")
      == refusal(1, `mixed/b\x7f.pgm: a frame's name has to be in UTF-8, with no control character`)
    expect read_file("out") == "old"
  })
}

test "packing needs a folder of frames that can be read, and another file to write" with scenarios {
  with_shot(() => {
    write_file("bare/notes.txt", drawing)
    expect run_command("pack bare out") == refusal(1, "bare: it has no .pgm, .ppm or .pnm frames")
    expect run_command("pack gone out") == refusal(2, "gone: no such file or folder")
    expect run_command("pack s.fcb out").exit_code == 2
    expect run_command("pack s gone/out") == refusal(3, "gone/out: no such file or folder")
    expect run_command("pack s ./s/m.11.pgm")
      == refusal(2, "./s/m.11.pgm: the output would replace the input")
    expect read_file("s/m.11.pgm") == drawing

    main_host().edit_disk(disk => { disk.denied = ["s/m.10.pgm"] })
    expect run_command("pack s out") == refusal(2, "s/m.10.pgm: access is denied")
    expect read_file("out") == "old"
  })
}

test "whatever fails, the shot is the old file or the new one" with scenarios {
  set_time_limit(120s)
  with_shot(() => check_all_or_nothing("pack s out"))
}

fn files_in(folder: Path) -> List<(Text, Text)> {
  io.list_names(folder).map(name => {
    path: Path = "{folder}/{name}"
    (copy name, io.read_text(path.any_links()))
  })
}

const all_frames: List<(Text, Text)> = [
  ("m.08.pgm", drawing),
  ("m.09.pgm", drawing),
  ("m.10.pgm", next_drawing),
  ("m.11.pgm", drawing),
]

test "frames come back under their names, together or alone" with scenarios {
  with_shot(() => {
    expect run_command("unpack --max-pixels 6 s.fcb back") == CommandResult {}
    expect files_in("back") == all_frames
    expect run_command("pack back again.fcb") == CommandResult {}
    expect run_command("list again.fcb") == CommandResult { stdout: listing }
    for (name, picture) in all_frames {
      expect run_command("decode --frame {name} again.fcb -") == CommandResult { stdout: picture }
    }
  })
}

test "unpacking refuses a name that's taken, and leaves it alone" with scenarios {
  with_shot(() => {
    io.make_folders("empty")
    for name in ["s", "empty", "out", "s.fcb", "."] {
      expect run_command("unpack s.fcb {name}")
        == refusal(2, "{name}: it already exists, and unpack makes a new folder")
    }

    expect read_file("out") == "old" and files_in("empty") == []
    expect run_command("unpack s.fcb gone/back") == refusal(3, "gone/back: no such file or folder")
  })
}

test "the limit on pixels holds for a shot's frames, and isn't for pack or list" with scenarios {
  with_shot(() => {
    for command in ["unpack", "decode --frame m.08.pgm"] {
      expect run_command("{command} --max-pixels 5 s.fcb back") == too_large("s.fcb", "3 x 2", 5)
    }

    expect run_command("pack --max-pixels 6 s back").exit_code == 2
    expect run_command("list --max-pixels 6 s.fcb").exit_code == 2
    expect not io.exists("back")

    var writer =
      ShotWriter.new(Shape { width: 1, height: 134_217_729, channels: :color, max_sample: 9 })
    writer.add("a.ppm", :whole(Body { method: :borders, bytes: [] }))
    write_file("tall.fcb", writer.finish())
    expect run_command("list tall.fcb") == CommandResult { stdout: "P6 1 134217729 9\nnew a.ppm\n" }
    expect run_command("unpack tall.fcb back")
      == too_large("tall.fcb", "1 x 134217729", 134_217_728)
  })
}

test "the wrong name or kind of file is refused with what to use instead" with scenarios {
  with_shot(() => {
    expect run_command("decode --frame -m.pgm s.fcb out")
      == refusal(1, "s.fcb: it has no frame named -m.pgm (use list to see its frames)")
    expect run_command("decode s.fcb out")
      == refusal(1, "s.fcb: it's a shot, so use unpack, or decode --frame NAME")
    expect run_command("decode --frame m.08.pgm s.fcb s.fcb")
      == refusal(2, "s.fcb: the output would replace the input")

    expect run_command("encode s/m.08.pgm one") == CommandResult {}
    for command in ["list one", "unpack one back", "decode --frame m.08.pgm one out"] {
      expect run_command(command)
        == refusal(1, "one: it's a single picture and not a shot, so use decode without --frame")
    }

    expect read_file("out") == "old" and not io.exists("back")
  })
}

test "all three ways of reading refuse a shot that's damaged anywhere" with scenarios {
  with_shot(() => {
    file = read_file_bytes("s.fcb") else panic("it was just saved")
    for at in 0..file.size {
      var damaged = copy file
      damaged[at] ^= 1
      for command in ["list -", "unpack - back", "decode --frame m.08.pgm - -"] {
        done = run_command(command, input: damaged)
        expect done.exit_code == 1 and done.stdout == ""
      }
    }

    expect not io.exists("back")
  })
}

test "a forged last frame leaves no folder, or part of one" with scenarios {
  with_shot(() => {
    file = read_file_bytes("s.fcb") else panic("it was just saved")
    shot = Shot.read(file)
    var writer = ShotWriter.new(shot.shape)
    for frame in shot.frames { writer.add(frame.name, frame.content) }
    writer.add("z.pgm", :whole(Body { method: :borders, bytes: [] }))

    before = io.list_names(".")
    expect run_command("unpack - back", input: writer.finish())
      == refusal(1, "-: its checksum is right, but it doesn't describe a shot")
    expect io.list_names(".") == before
  })
}

test "whatever fails, the folder is missing or whole" with scenarios {
  set_time_limit(120s)
  with_shot(() => check_all_or_nothing("unpack s.fcb back"))
}

test "of two shots that are unpacked to one name at once, one gets it" with scenarios {
  set_time_limit(120s)
  with_shot(() => {
    expect run_command("pack s/old old.fcb") == CommandResult {}
    check_concurrent("unpack s.fcb back", "unpack old.fcb back", busy: ["busy"])
  })
}

// The frames of the folder s, in order, and how each is listed.
const unpadded: [(Str, Str, Str)] = [
  ("new", "c9_2.pgm", "P5\n3 2\n255\nhhhhhh"),
  ("new", "c9_10.pgm", "P5\n3 2\n255\ngggggg"),
  ("held", "c10_2.pgm", "P5\n3 2\n255\ngggggg"),
  ("new", "m.-3.pgm", drawing),
  ("held", "m.8.pgm", drawing),
  ("new", "m.9.pgm", next_drawing),
  ("held", "m.10.pgm", next_drawing),
  ("new", "m.011.pgm", "P5\n3 2\n255\naabdeb"),
  ("new", "m.100.pgm", drawing),
  ("held", "m.99999999999999999999.pgm", drawing),
  ("new", "m.100000000000000000000.pgm", "P5\n3 2\n255\nffffff"),
  ("held", "m.a.pgm", "P5\n3 2\n255\nffffff"),
]

fn with_unpadded_shot(scene: fn()) {
  scenarios.run(main, autostart: false, () => {
    for (_, name, picture) in unpadded { write_file("s/{name}", picture) }
    expect run_command("pack s s.fcb") == CommandResult {}
    scene()
  })
}

test "frames are packed in the order of their numbers, and keep their spelling" with scenarios {
  with_unpadded_shot(() => {
    lines = unpadded.map(((status, name, _)) => "{status} {name}\n").join("")
    expect run_command("list s.fcb") == CommandResult { stdout: "P5 3 2 255\n{lines}" }
    expect run_command("unpack s.fcb back") == CommandResult {}
    expect files_in("back") == files_in("s")
  })
}

fn no_frame(name: Str) -> CommandResult {
  refusal(1, "s.fcb: it has no frame named {name} (use list to see its frames)")
}

test "a frame is found however its number is padded" with scenarios {
  with_unpadded_shot(() => {
    expect run_command("decode --frame m.0010.pgm s.fcb -")
      == CommandResult { stdout: next_drawing }
    expect run_command("decode --frame m.11.pgm s.fcb -")
      == CommandResult { stdout: "P5\n3 2\n255\naabdeb" }
    expect run_command("decode --frame m.1.pgm s.fcb -") == no_frame("m.1.pgm")
  })
}

test "frames whose names differ only in leading zeros each come back as themselves" with scenarios {
  with_tool(() => {
    write_file("s/m.1.pgm", drawing)
    write_file("s/m.01.pgm", next_drawing)
    expect run_command("pack s s.fcb") == CommandResult {}
    expect run_command("list s.fcb").stdout == "P5 3 2 255\nnew m.01.pgm\nnew m.1.pgm\n"
    expect run_command("unpack s.fcb back") == CommandResult {}
      and files_in("back") == files_in("s")
    for (name, picture) in files_in("s") {
      expect run_command("decode --frame {name} s.fcb -") == CommandResult { stdout: picture }
    }

    expect run_command("decode --frame m.001.pgm s.fcb -") == no_frame("m.001.pgm")
  })
}

type Holds = List<Bool> where it.size <= 16

test "padding a shot's numbers changes neither its order nor its held frames" (holds: Holds)
    with scenarios {
  (start, width) = (each(1, 95), each(0, 4))
  scenarios.run(main, autostart: false, () => {
    var label = 0, lines = "P5 1 1 255\n"
    for i, is_held in [false] + holds {
      if not is_held { label += 1 }
      name = "m.{(start + i).zero_pad(width)}.pgm"
      write_file("s/{name}", concat(["P5\n1 1\n255\n", [u8(label)]]))
      lines.add("{if is_held { "held" } else { "new" }} {name}\n")
    }

    expect run_command("pack s s.fcb") == CommandResult {}
    expect run_command("list s.fcb") == CommandResult { stdout: lines }
  })
}

test "the first frame, and the first at fault, go by their numbers" with scenarios {
  with_tool(() => {
    write_file("mixed/m.9.pgm", drawing)
    write_file("mixed/m.10.pgm", "P5\n2 3\n255\naabacb")
    write_file("mixed/m.11.pgm", drawing)
    expect run_command("pack mixed -")
      == refusal(1, "mixed/m.10.pgm: it's P5 2 3 255, but the first frame is P5 3 2 255")

    write_file("mixed/m.2.pgm", "P5\n3 2\n255\naab")
    expect run_command("pack mixed -") == refusal(1, "mixed/m.2.pgm: it's cut short")

    main_host().edit_disk(disk => { disk.denied = ["mixed/m.9.pgm", "mixed/m.10.pgm"] })
    expect run_command("pack mixed -") == refusal(2, "mixed/m.9.pgm: access is denied")
  })
}

test "of the links that can't be followed, the first by its number is named" with scenarios {
  with_tool(() => {
    write_file("vault/frame", drawing)
    io.make_folders("s")
    for name in ["m.9.pgm", "m.10.pgm"] { file_details.make_symlink("../vault/frame", "s/{name}") }
    file_details.chmod("vault", 0)
    expect run_command("pack s -") == refusal(2, "s/m.9.pgm: access is denied")
  })
}

const old_shot = "FCS\u{1}\u{1}\u{3}\u{2}\u{7f}"
  + "\u{8}m.10.pgm\u{1}\u{1}\u{1}D\u{7}m.8.pgm\u{1}\u{1}\u{1}H\u{7}m.9.pgm\u{0}XZF~"

test "a shot in the order of its names' bytes is listed as it was packed" with scenarios {
  with_tool(() => {
    expect run_command("list -", input: old_shot)
      == CommandResult { stdout: "P5 3 2 127\nnew m.10.pgm\nnew m.8.pgm\nheld m.9.pgm\n" }
  })
}

test "a slip in the output's name doesn't destroy a picture or a compressed file" with scenarios {
  with_shot(() => {
    write_file("keyframe", "P6\n1 1\n255\nred")
    write_file("old.fcb", old_shot)
    expect run_command("encode s/m.08.pgm s/m.10.pgm")
      == refusal(2, "s/m.10.pgm: the output would replace a picture")
    expect run_command("pack s keyframe")
      == refusal(2, "keyframe: the output would replace a picture")
    expect run_command("decode --frame m.8.pgm old.fcb s.fcb")
      == refusal(2, "s.fcb: the output would replace a compressed file")

    expect read_file("s/m.10.pgm") == next_drawing and read_file("keyframe") == "P6\n1 1\n255\nred"
    expect run_command("list s.fcb") == CommandResult { stdout: listing }
  })
}

// Each command, with input that's good and bad, and how the files that it has to spare begin.
const replacers: [(Str, Str, Str, [Str])] = [
  ("encode", "s/m.08.pgm", "s.fcb", ["P5", "P6"]),
  ("pack", "s", "empty", ["P5", "P6"]),
  ("decode", "one.fcb", "s.fcb", ["FCB", "FCS"]),
  ("decode --frame m.8.pgm", "s.fcb", "one.fcb", ["FCB", "FCS"]),
]

const leads: [Str] = ["", "P", "P4", "P5", "P6", "p5", " P5", "FC", "FCB", "FCS", "FCT", "fcb"]

test "a file is spared exactly when it begins as the other kind does" (lead: u8, rest: List<u8>)
    with scenarios {
  set_time_limit(120s)
  contents = concat([leads[Int(lead) % leads.size], rest])
  with_shot(() => {
    expect run_command("encode s/m.08.pgm one.fcb") == CommandResult {}
    io.make_folders("empty")
    file_details.make_symlink("out", "link")
    for (command, good, bad, spared) in replacers {
      is_spared = spared.any(start => contents.starts_with(start))
      for (input, output, usual_code) in [(good, "out", 0), (good, "link", 0), (bad, "out", 1)] {
        write_file("out", contents)
        done = run_command("{command} {input} {output}")
        expect done.exit_code == if is_spared { 2 } else { usual_code }
        expect done.stderr.starts_with("fcb: {output}: ") == is_spared
        expect (read_file_bytes("out") == contents) == (done.exit_code != 0)
      }
    }
  })
}

// No rename can depend on what it replaces. The library's last write, sync, check and rename all
// come after the last look.
test "a file that appears during the work is spared, until the last look" with scenarios {
  set_time_limit(120s)
  (command, input, _, spared) = each(replacers)
  with_shot(() => {
    expect run_command("encode s/m.08.pgm one.fcb") == CommandResult {}
    var outcomes = ""
    loop {
      write_file("out", "old")
      (done, has_appeared) = run_with_change("{command} {input} out", outcomes.size + 1, () => {
        write_file("out", spared[0])
      })

      if not has_appeared { break }
      outcomes.push(match (done.exit_code, read_file_bytes("out") == spared[0].bytes) {
        (2, true) => 'r'   // refused
        (0, false) => 'l'  // lost
        (0, true) => 's'   // saved already
        else => '?'
      })
    }

    expect outcomes.trim_start_chars("r").trim_end_chars("s") == "llll"
  })
}

test "a frame's ending may be in either case, and its name keeps its spelling" with scenarios {
  last = "P5\n3 2\n255\naabdeb"
  files: [(Str, [u8])] = [
    ("s/m.1.pgm", drawing),
    ("s/m.2.pgm", next_drawing),
    ("s/m.4.PGM", last),
    ("s/m.5.Pnm", last),
    ("s/m.10.pgm", next_drawing),
    ("s/m.6.PGM.bak", "no picture"),
    ("s/.m.7.PGM", "no picture"),
    ("s.fcb", "stale"),
  ]

  scenarios.run(main, autostart: false, files: files, () => {
    expect run_command("pack s s.fcb") == CommandResult {}
    expect run_command("list s.fcb").stdout
      == "P5 3 2 255\nnew m.1.pgm\nnew m.2.pgm\nnew m.4.PGM\nheld m.5.Pnm\nnew m.10.pgm\n"
    expect run_command("decode --frame m.04.PGM s.fcb -") == CommandResult { stdout: last }
    expect run_command("decode --frame m.4.pgm s.fcb -") == no_frame("m.4.pgm")
  })
}

test "a frame that's a link to a render that's gone is refused" with scenarios {
  with_shot(() => {
    file_details.make_symlink("../gone/m.3.pgm", "s/m.3.pgm")
    expect run_command("pack s out") == refusal(2, "s/m.3.pgm: it's a link that leads nowhere")
    expect read_file("out") == "old"
  })
}

// Something in a folder. Each bit of `capitals` is for a letter of its ending.
data Item { kind: ItemKind, ending: Ending, capitals: u8, is_hidden: Bool }
type ItemKind = file | folder | link_to_file | link_to_folder | broken(Break)
type Break = gone | circle | below_file
type Ending = pgm | ppm | pnm | pbm | pgmx
type Items = List<Item> where it.size <= 6

fn Item.name(self, number: Int) -> Text {
  var name = if @is_hidden { ".m.{number}." } else { "m.{number}." }
  for i, letter in @ending.name.bytes {
    name.push(if (@capitals >> i) & 1 == 1 { letter.upper_ascii() } else { letter })
  }

  name
}

fn ItemKind.make(self, name: Str) {
  match self {
    :file => write_file("s/{name}", ring)
    :folder => io.make_folders("s/{name}")
    :link_to_file => file_details.make_symlink("../ring.pgm", "s/{name}")
    :link_to_folder => file_details.make_symlink("..", "s/{name}")
    :broken(:gone) => file_details.make_symlink("gone", "s/{name}")
    :broken(:circle) => file_details.make_symlink("circle", "s/{name}")
    :broken(:below_file) => file_details.make_symlink("../ring.pgm/below", "s/{name}")
  }
}

test "whatever is meant as a frame is packed, or named in a refusal" (items: Items) with scenarios {
  with_tool(() => {
    write_file("s/a.pgm", ring)
    file_details.make_symlink("circle", "s/circle")
    var lines = "P5 5 4 255\nnew a.pgm\n", broken = List<Text>()
    for i, item in items {
      name = item.name(i)
      item.kind.make(name)
      if item.is_hidden or item.ending is :pbm | :pgmx { continue }
      match item.kind {
        :file | :link_to_file => lines.add("held {name}\n")
        :folder | :link_to_folder => {}
        :broken(_) => broken.push(name)
      }
    }

    done = run_command("pack s out")
    if broken.first() is some(name) {
      expect done == refusal(2, "s/{name}: it's a link that leads nowhere")
      expect read_file("out") == "old"
    } else {
      expect done == CommandResult {} and run_command("list out").stdout == lines
    }
  })
}

// Runs a test's commands on a machine with two renders, and a link, latest, to the old one.
fn with_renders(scene: fn()) {
  scenarios.run(main, autostart: false, () => {
    for name in ["m.1.pgm", "m.2.pgm", "m.3.pgm"] {
      write_file("old/{name}", drawing)
      write_file("new/{name}", next_drawing)
    }

    file_details.make_symlink("old", "latest")
    write_file("out", "old")
    scene()
  })
}

fn relink(target: Path, link: Path) {
  io.remove(link)
  file_details.make_symlink(target, link)
}

const max_pack_operations = 60

// Packs latest, and calls `change` before each of the tool's file operations in turn.
fn expect_one_moment(change: concurrent fn() fails io.Error) {
  (before, operation) = (files_in("latest"), each(1..=max_pack_operations))
  (done, has_changed) = run_with_change("pack latest out", operation, change)
  if operation == max_pack_operations { expect not has_changed }  // So none was left out.
  if done != CommandResult {} {
    expect done.exit_code == 2 and done.stderr.starts_with("fcb: latest")
    expect read_file("out") == "old" and has_changed
    return
  }

  expect run_command("unpack out back") == CommandResult {}
  expect files_in("back") == before or files_in("back") == files_in("latest")
}

test "a link that's pointed at another render doesn't mix the two" with scenarios {
  set_time_limit(120s)
  with_renders(() => expect_one_moment(() => relink("new", "latest")))
}

type Upheaval = repoint | swap_folders | replace_frames | rewrite_frames | relink_frames

// How the new render differs, besides its pixels. None of these may be blamed on a frame.
type Difference = nothing_else | more_frames | other_frames | other_size

fn Upheaval.happen(self) {
  match self {
    :repoint => relink("new", "latest")
    :swap_folders => {
      io.rename("old", "older")
      io.rename("new", "old")
    }
    :replace_frames => for name in io.list_names("new") { io.rename("new/{name}", "old/{name}") }
    :rewrite_frames => for (name, picture) in files_in("new") {
      file = io.open_to_write("old/{name}")
      file.write_at(0, picture)
    }
    :relink_frames => {
      relink("../new/m.1.pgm", "old/m.1.pgm")
      relink("../new/m.3.pgm", "old/m.3.pgm")
    }
  }
}

test "however its folder changes, a shot has the frames of one moment" with scenarios {
  set_time_limit(120s)
  (upheaval, difference) = (each(Upheaval.all), each(Difference.all))
  with_renders(() => {
    if difference is :more_frames | :other_frames { write_file("new/m.4.pgm", drawing) }
    if difference is :other_frames { io.remove("new/m.2.pgm") }
    if difference is :other_size {
      for name in io.list_names("new") { write_file("new/{name}", ring) }
      io.remove("old/m.2.pgm")
    }

    expect_one_moment(() => upheaval.happen())
  })
}

test "so does a shot of links to a render that changes" with scenarios {
  set_time_limit(120s)
  upheaval = each(Upheaval.all)
  with_renders(() => {
    io.make_folders("links")
    file_details.make_symlink("../old/m.1.pgm", "links/m.1.pgm")
    file_details.make_symlink("../old/m.3.pgm", "links/m.3.pgm")
    relink("links", "latest")
    expect_one_moment(() => upheaval.happen())
  })
}

test "a frame that's cut short once pack has looked at it is said to have changed" with scenarios {
  set_time_limit(120s)
  with_renders(() => {
    var exit_codes = List<Int>()
    for operation in 1..=max_pack_operations {
      write_file("old/m.2.pgm", drawing)
      (done, _) = run_with_change("pack latest out", operation, () => {
        write_file("old/m.2.pgm", "P5 9 9 255 a little longer")
      })

      exit_codes.push(done.exit_code)
    }

    // If it's cut before pack first looks at it, it's just a bad picture. From then until it has
    // been read, it has changed. Any later, and pack already has its pixels.
    (bad_picture, changed, packed) = (1, 2, 0)
    exit_codes.dedup()
    expect exit_codes == [bad_picture, changed, packed]
  })
}

test "a vertical tab is white space in a header, and a pixel after it" with scenarios {
  with_tool(() => {
    expect run_command("encode - ring.fcb", input: "P5\u{b}3\u{b}\u{b}2\u{b}255\u{b}\u{b}abacb")
      == CommandResult {}
    expect run_command("decode ring.fcb -") == CommandResult { stdout: "P5\n3 2\n255\n\u{b}abacb" }
  })
}
