// The limit on pixels, and --max-pixels.
import io
import server/scenarios { CommandResult, read_file, run_command, write_file }
import ../container { Body, default_max_pixels }
import ../main { refusal, with_shot, with_tool }
import ../matte { Shape }
import ../shot { ShotWriter }

fn too_large(name: Str, size: Str, limit: Int) -> CommandResult {
  reason = "its picture is {size} pixels, which is over the limit of {limit}"
  refusal(1, "{name}: {reason} (raise it with --max-pixels)")
}

test "a picture of exactly the limit is decoded, and a color pixel counts once" with scenarios {
  picture = "P6\n3 2\n255\nredredskyredinksky"
  with_tool(() => {
    write_file("a.ppm", picture)
    expect run_command("encode a.ppm a.fcb") == CommandResult {}
    for output in ["-", "out", "new"] {
      expect run_command("decode --max-pixels 5 a.fcb {output}") == too_large("a.fcb", "3 x 2", 5)
    }

    expect read_file("out") == "old" and read_file("new") is none
    for limit in ["6", "9223372036854775807"] {
      expect run_command("decode --max-pixels {limit} a.fcb -") == CommandResult { stdout: picture }
    }

    expect run_command("decode --max-pixels 6 a.fcb out") == CommandResult {}
    expect read_file("out") == picture
  })
}

test "the limit comes after the checksum and before the body, and can be raised" with scenarios {
  start = "FCB\u{1}\u{1}\u{1}\u{1}\u{10000}\u{7}\u{1}A>PB"
  with_tool(() => {
    write_file("tall.fcb", start + "T2AB")
    write_file("hurt.fcb", start + "T2AC")
    expect run_command("decode tall.fcb -") == too_large("tall.fcb", "1 x 1879050352", 134_217_728)
    expect run_command("decode --max-pixels 1879050352 tall.fcb -")
      == refusal(1, "tall.fcb: its checksum is right, but it doesn't describe a picture")
    expect run_command("decode hurt.fcb -")
      == refusal(1, "hurt.fcb: it's damaged or cut short, since its checksum is wrong")
  })
}

test "the limit on pixels holds for a shot's frames, and isn't for pack or list" with scenarios {
  with_shot(() => {
    for command in ["unpack", "decode --frame m.08.pgm"] {
      expect run_command("{command} --max-pixels 5 s.fcb back") == too_large("s.fcb", "3 x 2", 5)
    }

    expect run_command("pack --max-pixels 6 s back").exit_code == 2
    expect run_command("list --max-pixels 6 s.fcb").exit_code == 2
    expect not io.exists("back")

    var writer =
      ShotWriter.new(Shape { width: 1, height: 134_217_729, channels: :color, max_sample: 9 })
    writer.add("a.ppm", :whole(Body { method: :borders, bytes: [] }))
    write_file("tall.fcb", writer.finish())
    expect run_command("list tall.fcb") == CommandResult { stdout: "P6 1 134217729 9\nnew a.ppm\n" }
    expect run_command("unpack tall.fcb back")
      == too_large("tall.fcb", "1 x 134217729", 134_217_728)
  })
}

test "a limit is a whole number from 1 to 2^63 - 1, and only for decoding" with scenarios {
  with_tool(() => {
    for limit in ["0", "-1", "9223372036854775808", "20.0", "1e3", "1,000", "many", ""] {
      done = run_command("decode --max-pixels={limit} ring.fcb out")
      expect done.exit_code == 2 and done.stdout == "" and done.stderr.contains("--max-pixels")
    }

    expect run_command("decode --max-pixels 0 ring.fcb out").exit_code == 2
    expect run_command("encode --max-pixels 20 ring.pgm out").exit_code == 2
    expect read_file("out") == "old"
  })
}

test "the help shows the limit's option and its default" with scenarios {
  with_tool(() => {
    help = run_command(each("--help", "decode --help")).stdout
    expect help.contains("--max-pixels N") and help.contains("({default_max_pixels} by default)")
  })
}
