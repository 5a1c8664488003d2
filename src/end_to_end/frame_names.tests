// The order of a shot's names, and finding a frame by its name.
import file_details
import io
import server/scenarios { CommandResult, main_host, run_command, write_file }
import ../main { drawing, files_in, next_drawing, old_shot, refusal, with_files, with_tool }

// The frames of the folder s, in order, and how each is listed.
const unpadded: [(Str, Str, Str)] = [
  ("new", "c9_2.pgm", "P5\n3 2\n255\nhhhhhh"),
  ("new", "c9_10.pgm", "P5\n3 2\n255\ngggggg"),
  ("held", "c10_2.pgm", "P5\n3 2\n255\ngggggg"),
  ("new", "m.-3.pgm", drawing),
  ("held", "m.8.pgm", drawing),
  ("new", "m.9.pgm", next_drawing),
  ("held", "m.10.pgm", next_drawing),
  ("new", "m.011.pgm", "P5\n3 2\n255\naabdeb"),
  ("new", "m.100.pgm", drawing),
  ("held", "m.99999999999999999999.pgm", drawing),
  ("new", "m.100000000000000000000.pgm", "P5\n3 2\n255\nffffff"),
  ("held", "m.a.pgm", "P5\n3 2\n255\nffffff"),
]

fn with_unpadded_shot(scene: fn()) {
  with_files([], () => {
    for (_, name, picture) in unpadded { write_file("s/{name}", picture) }
    expect run_command("pack s s.fcb") == CommandResult {}
    scene()
  })
}

fn no_frame(name: Str) -> CommandResult {
  refusal(1, "s.fcb: it has no frame named {name} (use list to see its frames)")
}

type Holds = List<Bool> where it.size <= 16

test "frames are packed in the order of their numbers, and keep their spelling" with scenarios {
  with_unpadded_shot(() => {
    lines = unpadded.map(((status, name, _)) => "{status} {name}\n").join("")
    expect run_command("list s.fcb") == CommandResult { stdout: "P5 3 2 255\n{lines}" }
    expect run_command("unpack s.fcb back") == CommandResult {}
    expect files_in("back") == files_in("s")
  })
}

test "padding a shot's numbers changes neither its order nor its held frames" (holds: Holds)
    with scenarios {
  (start, width) = (each(1, 95), each(0, 4))
  with_files([], () => {
    var label = 0, lines = "P5 1 1 255\n"
    for i, is_held in [false] + holds {
      if not is_held { label += 1 }
      name = "m.{(start + i).zero_pad(width)}.pgm"
      write_file("s/{name}", concat(["P5\n1 1\n255\n", [u8(label)]]))
      lines.add("{if is_held { "held" } else { "new" }} {name}\n")
    }

    expect run_command("pack s s.fcb") == CommandResult {}
    expect run_command("list s.fcb") == CommandResult { stdout: lines }
  })
}

test "the first frame, and the first at fault, go by their numbers" with scenarios {
  with_tool(() => {
    write_file("mixed/m.9.pgm", drawing)
    write_file("mixed/m.10.pgm", "P5\n2 3\n255\naabacb")
    write_file("mixed/m.11.pgm", drawing)
    expect run_command("pack mixed -")
      == refusal(1, "mixed/m.10.pgm: it's P5 2 3 255, but the first frame is P5 3 2 255")

    write_file("mixed/m.2.pgm", "P5\n3 2\n255\naab")
    expect run_command("pack mixed -") == refusal(1, "mixed/m.2.pgm: it's cut short")

    main_host().edit_disk(disk => { disk.denied = ["mixed/m.9.pgm", "mixed/m.10.pgm"] })
    expect run_command("pack mixed -") == refusal(2, "mixed/m.9.pgm: access is denied")
  })
}

test "of the links that can't be followed, the first by its number is named" with scenarios {
  with_tool(() => {
    write_file("vault/frame", drawing)
    io.make_folders("s")
    for name in ["m.9.pgm", "m.10.pgm"] { file_details.make_symlink("../vault/frame", "s/{name}") }
    file_details.chmod("vault", 0)
    expect run_command("pack s -") == refusal(2, "s/m.9.pgm: access is denied")
  })
}

test "a shot in the order of its names' bytes is listed as it was packed" with scenarios {
  with_tool(() => {
    expect run_command("list -", input: old_shot)
      == CommandResult { stdout: "P5 3 2 127\nnew m.10.pgm\nnew m.8.pgm\nheld m.9.pgm\n" }
  })
}

test "a frame is found however its number is padded" with scenarios {
  with_unpadded_shot(() => {
    expect run_command("decode --frame m.0010.pgm s.fcb -")
      == CommandResult { stdout: next_drawing }
    expect run_command("decode --frame m.11.pgm s.fcb -")
      == CommandResult { stdout: "P5\n3 2\n255\naabdeb" }
    expect run_command("decode --frame m.1.pgm s.fcb -") == no_frame("m.1.pgm")
  })
}

test "frames whose names differ only in leading zeros each come back as themselves" with scenarios {
  with_tool(() => {
    write_file("s/m.1.pgm", drawing)
    write_file("s/m.01.pgm", next_drawing)
    expect run_command("pack s s.fcb") == CommandResult {}
    expect run_command("list s.fcb").stdout == "P5 3 2 255\nnew m.01.pgm\nnew m.1.pgm\n"
    expect run_command("unpack s.fcb back") == CommandResult {}
      and files_in("back") == files_in("s")
    for (name, picture) in files_in("s") {
      expect run_command("decode --frame {name} s.fcb -") == CommandResult { stdout: picture }
    }

    expect run_command("decode --frame m.001.pgm s.fcb -") == no_frame("m.001.pgm")
    expect run_command("decode s.fcb -")
      == refusal(1, "s.fcb: it's a shot, so use unpack, or decode --frame NAME")
  })
}

test "a frame's ending may be in either case, and its name keeps its spelling" with scenarios {
  last = "P5\n3 2\n255\naabdeb"
  files: [(Str, [u8])] = [
    ("s/m.1.pgm", drawing),
    ("s/m.2.pgm", next_drawing),
    ("s/m.4.PGM", last),
    ("s/m.5.Pnm", last),
    ("s/m.10.pgm", next_drawing),
    ("s/m.6.PGM.bak", "no picture"),
    ("s/.m.7.PGM", "no picture"),
    ("s.fcb", "stale"),
  ]

  with_files(files, () => {
    expect run_command("pack s s.fcb") == CommandResult {}
    expect run_command("list s.fcb").stdout
      == "P5 3 2 255\nnew m.1.pgm\nnew m.2.pgm\nnew m.4.PGM\nheld m.5.Pnm\nnew m.10.pgm\n"
    expect run_command("decode --frame m.04.PGM s.fcb -") == CommandResult { stdout: last }
    expect run_command("decode --frame m.4.pgm s.fcb -") == no_frame("m.4.pgm")
  })
}
