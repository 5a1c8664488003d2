// Pictures that change while encode reads them.
import server/scenarios { CommandResult, main_host, read_file, run_command, write_file }
import ../main { refusal, run_with_change, with_tool }

// With 128 rows, it's just large enough to have its strips read apart.
fn frame(height: Int, border: Int) -> Text {
  "P5\n4096 {height}\n255\n" + ("a".repeat(border) + "b".repeat(4096 - border)).repeat(height)
}

const max_encode_operations = 40

// Encodes the picture, and calls `change` before one of the tool's file operations. Returns what
// was saved, or none if the tool reported the change.
fn saved_despite(picture: Str, operation: Int, change: concurrent fn()) -> Text? {
  write_file("frame.pgm", picture)
  (done, has_changed) = run_with_change("encode frame.pgm out", operation, change)
  if operation == max_encode_operations { expect not has_changed }  // So none was left out.
  if done != CommandResult {} {
    expect done == refusal(2, "frame.pgm: it has changed since it was read")
    expect read_file("out") == "old" and has_changed
    return none
  }

  back = run_command("decode out -")
  expect back.exit_code == 0
  back.stdout
}

test "a picture that's rewritten while it's read is saved whole, or not at all" with scenarios {
  set_time_limit(120s)
  height = each(8, 128)
  (first, second) = (frame(height, 100), frame(height, each(0, 200)))
  with_tool(() => {
    saved =
      saved_despite(first, each(1..=max_encode_operations), () => write_file("frame.pgm", second))
    expect saved is none or saved == first or saved == second
  })
}

// A write through a mapping is like this, and so is the rest of one that had already begun.
test "if a rewrite keeps the file's time, each row that's saved is one that it had" with scenarios {
  set_time_limit(120s)
  first = frame(128, 100)
  end = first.size - 4096 * each(0, 64, 65, 127)  // The rewrite stops this many rows short.
  second = frame(128, each(0, 200))[..end] + first[end..]
  with_tool(() => {
    saved = saved_despite(first, each(1..=max_encode_operations), () => {
      main_host().edit_disk(disk => { disk.files["frame.pgm"] = copy second.bytes })
    }) else return

    expect saved.size == first.size
    for at in first.size - 128 * 4096..first.size by 4096 {
      row = saved[at..at + 4096]
      expect row == first[at..at + 4096] or row == second[at..at + 4096]
    }
  })
}
