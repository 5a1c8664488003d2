// What a command may replace, and what it leaves if it fails or meets another.
import file_details
import io
import server/scenarios {
  CommandResult, check_all_or_nothing, check_concurrent, read_file, read_file_bytes, run_command,
  write_file,
}
import ../container { Body }
import ../main {
  files_in, listing, next_drawing, old_shot, refusal, run_with_change, with_shot, with_tool,
}
import ../shot { Shot, ShotWriter }

table Writer | arguments: Str {
  encode     | "encode dot.pgm ring.fcb"
  decode     | "decode ring.fcb out"
}

// Each command, with input that's good and bad, and how the files that it has to spare begin.
const replacers: [(Str, Str, Str, [Str])] = [
  ("encode", "s/m.08.pgm", "s.fcb", ["P5", "P6"]),
  ("pack", "s", "empty", ["P5", "P6"]),
  ("decode", "one.fcb", "s.fcb", ["FCB", "FCS"]),
  ("decode --frame m.8.pgm", "s.fcb", "one.fcb", ["FCB", "FCS"]),
]

const leads: [Str] = ["", "P", "P4", "P5", "P6", "p5", " P5", "FC", "FCB", "FCS", "FCT", "fcb"]

test "a slip in the output's name doesn't destroy a picture or a compressed file" with scenarios {
  with_shot(() => {
    write_file("keyframe", "P6\n1 1\n255\nred")
    write_file("old.fcb", old_shot)
    expect run_command("encode s/m.08.pgm s/m.10.pgm")
      == refusal(2, "s/m.10.pgm: the output would replace a picture")
    expect run_command("pack s keyframe")
      == refusal(2, "keyframe: the output would replace a picture")
    expect run_command("decode --frame m.8.pgm old.fcb s.fcb")
      == refusal(2, "s.fcb: the output would replace a compressed file")

    expect read_file("s/m.10.pgm") == next_drawing and read_file("keyframe") == "P6\n1 1\n255\nred"
    expect run_command("list s.fcb") == CommandResult { stdout: listing }
  })
}

test "a file is spared exactly when it begins as the other kind does" (lead: u8, rest: List<u8>)
    with scenarios {
  set_time_limit(120s)
  contents = concat([leads[Int(lead) % leads.size], rest])
  with_shot(() => {
    expect run_command("encode s/m.08.pgm one.fcb") == CommandResult {}
    io.make_folders("empty")
    file_details.make_symlink("out", "link")
    for (command, good, bad, spared) in replacers {
      is_spared = spared.any(start => contents.starts_with(start))
      for (input, output, usual_code) in [(good, "out", 0), (good, "link", 0), (bad, "out", 1)] {
        write_file("out", contents)
        done = run_command("{command} {input} {output}")
        expect done.exit_code == if is_spared { 2 } else { usual_code }
        expect done.stderr.starts_with("fcb: {output}: ") == is_spared
        expect (read_file_bytes("out") == contents) == (done.exit_code != 0)
      }
    }
  })
}

// No rename can depend on what it replaces. The library's last write, sync, check and rename all
// come after the last look.
test "a file that appears during the work is spared, until the last look" with scenarios {
  set_time_limit(120s)
  (command, input, _, spared) = each(replacers)
  with_shot(() => {
    expect run_command("encode s/m.08.pgm one.fcb") == CommandResult {}
    var outcomes = ""
    loop {
      write_file("out", "old")
      (done, has_appeared) = run_with_change("{command} {input} out", outcomes.size + 1, () => {
        write_file("out", spared[0])
      })

      if not has_appeared { break }
      outcomes.push(match (done.exit_code, read_file_bytes("out") == spared[0].bytes) {
        (2, true) => 'r'   // refused
        (0, false) => 'l'  // lost
        (0, true) => 's'   // saved already
        else => '?'
      })
    }

    expect outcomes.trim_start_chars("r").trim_end_chars("s") == "llll"
  })
}

test "unpacking refuses a name that's taken, and leaves it alone" with scenarios {
  with_shot(() => {
    io.make_folders("empty")
    for name in ["s", "empty", "out", "s.fcb", "."] {
      expect run_command("unpack s.fcb {name}")
        == refusal(2, "{name}: it already exists, and unpack makes a new folder")
    }

    expect read_file("out") == "old" and files_in("empty") == []
    expect run_command("unpack s.fcb gone/back") == refusal(3, "gone/back: no such file or folder")
  })
}

test "whatever fails, the output is the old file or the new one" with scenarios {
  with_tool(() => check_all_or_nothing(each(Writer.encode, Writer.decode).arguments))
}

test "whatever fails, the shot is the old file or the new one" with scenarios {
  set_time_limit(120s)
  with_shot(() => check_all_or_nothing("pack s out"))
}

test "whatever fails, the folder is missing or whole" with scenarios {
  set_time_limit(120s)
  with_shot(() => check_all_or_nothing("unpack s.fcb back"))
}

test "a forged last frame leaves no folder, or part of one" with scenarios {
  with_shot(() => {
    file = read_file_bytes("s.fcb") else panic("it was just saved")
    shot = Shot.read(file)
    var writer = ShotWriter.new(shot.shape)
    for frame in shot.frames { writer.add(frame.name, frame.content) }
    writer.add("z.pgm", :whole(Body { method: :borders, bytes: [] }))

    before = io.list_names(".")
    expect run_command("unpack - back", input: writer.finish())
      == refusal(1, "-: its checksum is right, but it doesn't describe a shot")
    expect io.list_names(".") == before
  })
}

test "two commands at once act as if one ran after the other" with scenarios {
  (first, second) = each(
    (Writer.encode.arguments, Writer.decode.arguments),
    ("encode dot.pgm out", "encode ring.pgm out"),
    ("decode dot.fcb out", Writer.decode.arguments),
  )

  with_tool(() => {
    expect run_command("encode dot.pgm dot.fcb") == CommandResult {}
    check_concurrent(first, second)
  })
}

test "of two shots that are unpacked to one name at once, one gets it" with scenarios {
  set_time_limit(120s)
  with_shot(() => {
    expect run_command("pack s/old old.fcb") == CommandResult {}
    check_concurrent("unpack s.fcb back", "unpack old.fcb back", busy: ["busy"])
  })
}
