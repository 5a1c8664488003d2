// What the tests in end_to_end/ share. They run the real main on a simulated machine.
import sim
import server/scenarios { CommandResult, run_command }

pub const ring = "P5\n5 4\n255\n......###..#o#..###."

pub const drawing = "P5\n3 2\n255\naabacb"
pub const next_drawing = "P5\n3 2\n255\naabdcb"

// Runs a test's commands on a machine that starts with these files.
pub fn with_files(files: [(Str, [u8])], scene: fn()) {
  scenarios.run(main, autostart: false, files: files, scene)
}

// The machine has two pictures, the compressed ring.fcb, and an old output.
pub fn with_tool(scene: fn()) {
  files: [(Str, [u8])] = [("ring.pgm", ring), ("dot.pgm", "P5\n1 1\n255\n."), ("out", "old")]
  with_files(files, () => {
    expect run_command("encode ring.pgm ring.fcb") == CommandResult {}
    scene()
  })
}

// The machine has a folder of frames, s, its shot, s.fcb, and an old output.
pub fn with_shot(scene: fn()) {
  files: [(Str, [u8])] = [
    ("s/m.08.pgm", drawing),
    ("s/m.09.pgm", "P5 # again\n3 2\n255\naabacb"),
    ("s/m.10.pgm", next_drawing),
    ("s/m.11.pgm", drawing),
    ("s/notes.txt", "no picture"),
    ("s/.m.07.pgm", "no picture"),
    ("s/old/m.01.pgm", "P5\n1 1\n255\nz"),
    ("s/older.pgm/m.01.pgm", "P5\n1 1\n255\nz"),
    ("out", "old"),
  ]

  with_files(files, () => {
    expect run_command("pack s s.fcb") == CommandResult {}
    scene()
  })
}

// What list prints for that shot.
pub const listing = "P5 3 2 255\nnew m.08.pgm\nheld m.09.pgm\nnew m.10.pgm\nnew m.11.pgm\n"

// A shot in the order of its names' bytes. Its frames' bodies are stand-ins.
pub const old_shot = "FCS\u{1}\u{1}\u{3}\u{2}\u{7f}"
  + "\u{8}m.10.pgm\u{1}\u{1}\u{1}D\u{7}m.8.pgm\u{1}\u{1}\u{1}H\u{7}m.9.pgm\u{0}XZF~"

pub fn refusal(exit_code: Int, message: Str) -> CommandResult {
  CommandResult { exit_code, stderr: "fcb: {message}\n" }
}

// Each file's name and contents.
pub fn files_in(folder: Path) -> List<(Text, Text)> {
  io.list_names(folder).map(name => {
    path: Path = "{folder}/{name}"
    (copy name, io.read_text(path.any_links()))
  })
}

// Runs the command, and calls `change` just before its file operation of this number, counting from
// 1. Also returns whether the command got that far.
pub fn run_with_change(
  arguments: Str,
  operation: Int,
  change: concurrent fn() fails io.Error,
) -> (CommandResult, Bool) {
  (done, changed) = sim.pause_at_file_operation(
    operation,
    1m,
    () => run_command(arguments),
    _ => change() catch e { panic("{e}") },
  )

  (done, changed is not none)
}
