// These tests run the real main on a simulated machine.
import sim
import server/scenarios {
  CommandResult, check_all_or_nothing, check_concurrent, read_file, read_file_bytes, run_command,
  write_file,
}

const ring = "P5\n5 4\n255\n......###..#o#..###."

// Runs a test's commands on a machine that starts with these files.
fn with_tool(scene: fn()) {
  files: [(Str, [u8])] = [("ring.pgm", ring), ("dot.pgm", "P5\n1 1\n255\n."), ("out", "old")]
  scenarios.run(main, autostart: false, files: files, () => {
    expect run_command("encode ring.pgm ring.fcb") == CommandResult {}
    scene()
  })
}

fn refusal(exit_code: Int, message: Str) -> CommandResult {
  CommandResult { exit_code, stderr: "fcb: {message}\n" }
}

test "a picture comes back, from a file or from standard input" with scenarios {
  with_tool(() => {
    expect run_command("decode ring.fcb out") == CommandResult {} and read_file("out") == ring
    file = read_file_bytes("ring.fcb") else panic("it was just saved")
    expect run_command("decode - -", input: file) == CommandResult { stdout: ring }
  })
}

test "every kind of pixel comes back" with scenarios {
  picture = each("P5\n2 1\n65535\nabac", "P6\n2 1\n255\nabcabd", "P6\n1 2\n65535\nabcdefabcdeg")
  with_tool(() => {
    expect run_command("encode - out", input: picture) == CommandResult {}
    expect run_command("decode out -") == CommandResult { stdout: picture }
  })
}

test "a refusal has its exit code, and leaves the files alone" with scenarios {
  with_tool(() => {
    expect run_command("encode ring.fcb out")
      == refusal(1, "ring.fcb: it isn't a binary PGM or PPM picture")
    expect run_command("encode - out", input: "P5 2 1 97 ab")
      == refusal(1, "-: the pixel at (1, 0) is above the header's maximum")
    expect run_command("decode ring.pgm out") == refusal(1, "ring.pgm: it isn't a compressed matte")
    expect run_command("decode gone out") == refusal(2, "gone: no such file or folder")
    expect run_command("encode ring.pgm ./ring.pgm")
      == refusal(2, "./ring.pgm: the output would replace the input")
    expect run_command("decode ring.fcb gone/out") == refusal(3, "gone/out: no such file or folder")
    expect run_command("encode ring.pgm").exit_code == 2
    expect read_file("out") == "old" and read_file("ring.pgm") == ring
  })
}

table Writer | arguments: Str {
  encode     | "encode dot.pgm ring.fcb"
  replace    | "encode dot.pgm out"
  decode     | "decode ring.fcb out"
}

test "whatever fails, the output is the old file or the new one" with scenarios {
  with_tool(() => check_all_or_nothing(each(Writer.encode, Writer.decode).arguments))
}

test "two commands at once act as if one ran after the other" with scenarios {
  with_tool(
    () => check_concurrent(each(Writer.encode, Writer.replace).arguments, Writer.decode.arguments)
  )
}

// A picture that's just large enough to have its strips read apart, with a border at this column.
fn frame(border: Int) -> Text {
  "P5\n4096 128\n255\n" + ("a".repeat(border) + "b".repeat(4096 - border)).repeat(128)
}

test "a picture that's rewritten while it's read doesn't crash the encoder" with scenarios {
  set_time_limit(120s)
  with_tool(() => {
    write_file("frame.pgm", frame(100))
    (done, _) = sim.pause_at_file_operation(
      each(1..=30),
      1m,
      () => run_command("encode frame.pgm out"),
      _ => write_file("frame.pgm", frame(200)),
    )

    expect done.exit_code != 101
  })
}
