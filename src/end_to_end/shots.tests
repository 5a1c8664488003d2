// Packing, listing and unpacking a shot, and refusing a bad folder or a bad shot.
import io
import server/scenarios {
  CommandResult, main_host, read_file, read_file_bytes, run_command, write_file,
}
import ../main { drawing, files_in, listing, next_drawing, refusal, with_shot }

const all_frames: List<(Text, Text)> = [
  ("m.08.pgm", drawing),
  ("m.09.pgm", drawing),
  ("m.10.pgm", next_drawing),
  ("m.11.pgm", drawing),
]

test "a shot lists its frames, from a file or from standard input" with scenarios {
  with_shot(() => {
    expect run_command("list s.fcb") == CommandResult { stdout: listing }
    file = read_file_bytes("s.fcb") else panic("it was just saved")
    expect run_command("list -", input: file) == CommandResult { stdout: listing }
  })
}

test "frames come back under their names, together or alone" with scenarios {
  with_shot(() => {
    expect run_command("unpack --max-pixels 6 s.fcb back") == CommandResult {}
    expect files_in("back") == all_frames
    expect run_command("pack back again.fcb") == CommandResult {}
    expect run_command("list again.fcb") == CommandResult { stdout: listing }
    for (name, picture) in all_frames {
      expect run_command("decode --frame {name} again.fcb -") == CommandResult { stdout: picture }
    }
  })
}

test "packing names the first frame at fault, and leaves the output alone" with scenarios {
  unlike = "but the first frame is P5 3 2 255"
  faults: List<(Str, Text)> = [
    ("P5\n3 2\n254\naabacb", "it's P5 3 2 254, {unlike}"),
    ("P5\n2 2\n255\naaba", "it's P5 2 2 255, {unlike}"),
    ("P5\n3 1\n255\naab", "it's P5 3 1 255, {unlike}"),
    ("P6\n3 2\n255\nredredskyredinksky", "it's P6 3 2 255, {unlike}"),
    ("P5\n3 2\n255\naab", "it's cut short"),
  ]

  with_shot(() => {
    write_file("mixed/a.pgm", drawing)
    write_file("mixed/b\u{7f}.pgm", drawing)
    write_file("mixed/c.pgm", "P5\n2 3\n255\naabacb")
    for (picture, reason) in faults {
      write_file("mixed/b.pgm", picture)
      for output in ["-", "out"] {
        expect run_command("pack mixed {output}") == refusal(1, "mixed/b.pgm: {reason}")
      }
    }

    write_file("mixed/b.pgm", drawing)
    expect run_command("pack mixed out")
      == refusal(1, `mixed/b\x7f.pgm: a frame's name has to be in UTF-8, with no control character`)
    expect read_file("out") == "old"
  })
}

test "packing needs a folder of frames that can be read, and another file to write" with scenarios {
  with_shot(() => {
    write_file("bare/notes.txt", drawing)
    expect run_command("pack bare out") == refusal(1, "bare: it has no .pgm, .ppm or .pnm frames")
    expect run_command("pack gone out") == refusal(2, "gone: no such file or folder")
    expect run_command("pack s.fcb out").exit_code == 2
    expect run_command("pack s gone/out") == refusal(3, "gone/out: no such file or folder")
    expect run_command("pack s ./s/m.11.pgm")
      == refusal(2, "./s/m.11.pgm: the output would replace the input")
    expect read_file("s/m.11.pgm") == drawing

    main_host().edit_disk(disk => { disk.denied = ["s/m.10.pgm"] })
    expect run_command("pack s out") == refusal(2, "s/m.10.pgm: access is denied")
    expect read_file("out") == "old"
  })
}

test "the wrong name or kind of file is refused with what to use instead" with scenarios {
  with_shot(() => {
    expect run_command("decode --frame -m.pgm s.fcb out")
      == refusal(1, "s.fcb: it has no frame named -m.pgm (use list to see its frames)")
    expect run_command("decode s.fcb out")
      == refusal(1, "s.fcb: it's a shot, so use unpack, or decode --frame NAME")
    expect run_command("decode --frame m.08.pgm s.fcb s.fcb")
      == refusal(2, "s.fcb: the output would replace the input")

    expect run_command("encode s/m.08.pgm one") == CommandResult {}
    for command in ["list one", "unpack one back", "decode --frame m.08.pgm one out"] {
      expect run_command(command)
        == refusal(1, "one: it's a single picture and not a shot, so use decode without --frame")
    }

    expect read_file("out") == "old" and not io.exists("back")
  })
}

test "all three ways of reading refuse a shot that's damaged anywhere" with scenarios {
  with_shot(() => {
    file = read_file_bytes("s.fcb") else panic("it was just saved")
    for at in 0..file.size {
      var damaged = copy file
      damaged[at] ^= 1
      for command in ["list -", "unpack - back", "decode --frame m.08.pgm - -"] {
        done = run_command(command, input: damaged)
        expect done.exit_code == 1 and done.stdout == ""
      }
    }

    expect not io.exists("back")
  })
}
