// Folders, frames and links that change while pack reads them.
import file_details
import io
import server/scenarios { CommandResult, read_file, run_command, write_file }
import ../main { drawing, files_in, next_drawing, ring, run_with_change, with_files }

// Runs a test's commands on a machine with two renders, and a link, latest, to the old one.
fn with_renders(scene: fn()) {
  with_files([], () => {
    for name in ["m.1.pgm", "m.2.pgm", "m.3.pgm"] {
      write_file("old/{name}", drawing)
      write_file("new/{name}", next_drawing)
    }

    file_details.make_symlink("old", "latest")
    write_file("out", "old")
    scene()
  })
}

fn relink(target: Path, link: Path) {
  io.remove(link)
  file_details.make_symlink(target, link)
}

const max_pack_operations = 60

// Packs latest, and calls `change` before each of the tool's file operations in turn.
fn expect_one_moment(change: concurrent fn() fails io.Error) {
  (before, operation) = (files_in("latest"), each(1..=max_pack_operations))
  (done, has_changed) = run_with_change("pack latest out", operation, change)
  if operation == max_pack_operations { expect not has_changed }  // So none was left out.
  if done != CommandResult {} {
    expect done.exit_code == 2 and done.stderr.starts_with("fcb: latest")
    expect read_file("out") == "old" and has_changed
    return
  }

  expect run_command("unpack out back") == CommandResult {}
  expect files_in("back") == before or files_in("back") == files_in("latest")
}

type Upheaval = repoint | swap_folders | replace_frames | rewrite_frames | relink_frames

fn Upheaval.happen(self) {
  match self {
    :repoint => relink("new", "latest")
    :swap_folders => {
      io.rename("old", "older")
      io.rename("new", "old")
    }
    :replace_frames => for name in io.list_names("new") { io.rename("new/{name}", "old/{name}") }
    :rewrite_frames => for (name, picture) in files_in("new") {
      file = io.open_to_write("old/{name}")
      file.write_at(0, picture)
    }
    :relink_frames => {
      relink("../new/m.1.pgm", "old/m.1.pgm")
      relink("../new/m.3.pgm", "old/m.3.pgm")
    }
  }
}

// How the new render differs, besides its pixels. None of these may be blamed on a frame.
type Difference = nothing_else | more_frames | other_frames | other_size

test "a link that's pointed at another render doesn't mix the two" with scenarios {
  set_time_limit(120s)
  with_renders(() => expect_one_moment(() => relink("new", "latest")))
}

test "however its folder changes, a shot has the frames of one moment" with scenarios {
  set_time_limit(120s)
  (upheaval, difference) = (each(Upheaval.all), each(Difference.all))
  with_renders(() => {
    if difference is :more_frames | :other_frames { write_file("new/m.4.pgm", drawing) }
    if difference is :other_frames { io.remove("new/m.2.pgm") }
    if difference is :other_size {
      for name in io.list_names("new") { write_file("new/{name}", ring) }
      io.remove("old/m.2.pgm")
    }

    expect_one_moment(() => upheaval.happen())
  })
}

test "so does a shot of links to a render that changes" with scenarios {
  set_time_limit(120s)
  upheaval = each(Upheaval.all)
  with_renders(() => {
    io.make_folders("links")
    file_details.make_symlink("../old/m.1.pgm", "links/m.1.pgm")
    file_details.make_symlink("../old/m.3.pgm", "links/m.3.pgm")
    relink("links", "latest")
    expect_one_moment(() => upheaval.happen())
  })
}

test "a frame that's cut short once pack has looked at it is said to have changed" with scenarios {
  set_time_limit(120s)
  with_renders(() => {
    var exit_codes = List<Int>()
    for operation in 1..=max_pack_operations {
      write_file("old/m.2.pgm", drawing)
      (done, _) = run_with_change("pack latest out", operation, () => {
        write_file("old/m.2.pgm", "P5 9 9 255 a little longer")
      })

      exit_codes.push(done.exit_code)
    }

    // If it's cut before pack first looks at it, it's just a bad picture. From then until it has
    // been read, it has changed. Any later, and pack already has its pixels.
    (bad_picture, changed, packed) = (1, 2, 0)
    exit_codes.dedup()
    expect exit_codes == [bad_picture, changed, packed]
  })
}
