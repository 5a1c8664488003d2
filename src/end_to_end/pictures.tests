// Encoding and decoding one picture, and refusing the wrong input.
import io
import server/scenarios {
  CommandResult, main_host, read_file, read_file_bytes, run_command, start_command, write_file,
}
import ../main { refusal, ring, with_files, with_tool }

test "a picture comes back, from a file or from standard input" with scenarios {
  with_tool(() => {
    expect run_command("decode ring.fcb out") == CommandResult {} and read_file("out") == ring
    file = read_file_bytes("ring.fcb") else panic("it was just saved")
    expect run_command("decode - -", input: file) == CommandResult { stdout: ring }
  })
}

test "every kind of pixel comes back" with scenarios {
  picture = each("P5\n2 1\n65535\nabac", "P6\n2 1\n255\nabcabd", "P6\n1 2\n65535\nabcdefabcdeg")
  with_tool(() => {
    expect run_command("encode - out", input: picture) == CommandResult {}
    expect run_command("decode out -") == CommandResult { stdout: picture }
  })
}

test "a header's comments, spacing and leading zeros aren't kept" with scenarios {
  with_files([("deep.pgm", "P5 # object numbers\n 002\t2\n32639\nabacacab")], () => {
    expect run_command("encode deep.pgm deep.fcb") == CommandResult {}
    expect run_command("decode deep.fcb -") == CommandResult { stdout: "P5\n2 2\n32639\nabacacab" }
  })
}

test "a vertical tab is white space in a header, and a pixel after it" with scenarios {
  with_tool(() => {
    expect run_command("encode - ring.fcb", input: "P5\u{b}3\u{b}\u{b}2\u{b}255\u{b}\u{b}abacb")
      == CommandResult {}
    expect run_command("decode ring.fcb -") == CommandResult { stdout: "P5\n3 2\n255\n\u{b}abacb" }
  })
}

test "a refusal has its exit code, and leaves the files alone" with scenarios {
  with_tool(() => {
    expect run_command("encode ring.fcb out")
      == refusal(1, "ring.fcb: it isn't a binary PGM or PPM picture")
    expect run_command("encode - out", input: "P5 2 1 97 ab")
      == refusal(1, "-: the pixel at (1, 0) is above the header's maximum")
    expect run_command("decode ring.pgm out") == refusal(1, "ring.pgm: it isn't a compressed matte")
    expect run_command("decode gone out") == refusal(2, "gone: no such file or folder")
    expect run_command("encode ring.pgm ./ring.pgm")
      == refusal(2, "./ring.pgm: the output would replace the input")
    expect run_command("decode ring.fcb gone/out") == refusal(3, "gone/out: no such file or folder")
    expect run_command("encode ring.pgm").exit_code == 2
    expect read_file("out") == "old" and read_file("ring.pgm") == ring
  })
}

test "a second picture, or a sample over the maximum, is refused and makes no file" with scenarios {
  with_files([], () => {
    before = io.list_names(".")
    expect run_command("encode - two.fcb", input: "P5\n1 1\n255\naP5\n1 1\n255\nb")
      == refusal(1, "-: there's more data after its last row")
    expect run_command("encode - over.fcb", input: "P5\n3 2\n98\naabacb")
      == refusal(1, "-: the pixel at (1, 1) is above the header's maximum")
    expect io.list_names(".") == before
  })
}

test "a path that can't be used has exit code 2 as the input, and 3 as the output" with scenarios {
  (command, good) = each(("encode", "ring.pgm"), ("decode", "ring.fcb"))
  too_long = "x".repeat(300)
  bad = each("folder", "folder/private", "gone/file", "out/file", too_long[..])
  with_tool(() => {
    write_file("folder/private", "old")
    main_host().edit_disk(disk => { disk.denied = ["folder/private"] })
    input = read_file_bytes(good) else panic("the machine has it")
    for (from, to, exit_code) in [(bad, "out", 2), (bad, "-", 2), (good, bad, 3), ("-", bad, 3)] {
      done = run_command("{command} {from} {to}", input)
      expect done.exit_code == exit_code and done.stderr.starts_with("fcb: {bad}: ")
    }
  })
}

test "input that begins wrongly is refused without waiting for its end" (start: List<u8>)
    with scenarios {
  (command, lead) = each(("encode", ""), ("encode", "P"), ("decode", ""), ("decode", "FCB"))
  input = concat([lead, start, [0; 4]])
  if ["P5", "P6", "FCB\u{1}"].any(right => input.starts_with(right)) { return }

  with_tool(() => {
    tool = start_command("{command} - out")
    tool.type_bytes(input)
    expect tool.wait_for_exit(1m) == 1
    expect tool.stderr() == run_command("{command} - out", input).stderr
  })
}
