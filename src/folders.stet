// A shot as a folder, with a picture file for each frame.
import file_trees
import io
import system
import ./frame_order { sort_key }
import ./netpbm
import ./packing
import ./scanning { Survey }
import ./shot { Shot, is_picture_name, stays_in_folder }
import ./matte { Matte }

// The name is the file's own bytes, which needn't be UTF-8. `stat` is from when it was listed.
pub data FrameFile { name: List<u8>, path: Path, stat: io.Stat }

// A frame's link that leads nowhere, or in a circle.
pub data BrokenLink { path: Text }

// Lists the frames in order, as they all stood at one moment. A look at a folder takes time, so
// that's the moment between two looks that agree.
pub fn list(folder: Path) -> List<FrameFile> fails io.Error | BrokenLink {
  frames = look_at(folder)
  if stats_of(look_at(folder)) != stats_of(frames) { fail io.error(folder, :changed) }
  frames
}

fn stats_of(frames: [FrameFile]) -> List<([u8], io.Stat)> {
  frames.map(frame => (frame.name[..], frame.stat))
}

// The folder is held open, so that all of its files are its own even if another takes its name.
fn look_at(folder: Path) -> List<FrameFile> fails io.Error | BrokenLink {
  opened = io.Folder.open_to_read(folder)
  var names = opened.list_names().map(listed => (system.raw_name_bytes(listed), copy listed))
  names.retain(((name, _)) => is_picture_name(name))
  names.sort_by(((name, _)) => sort_key(name))

  var frames = List<FrameFile>()
  for (name, listed) in names {
    // A link may lead anywhere, since a shot is often put together from links to renders.
    inside: Path = "{folder}/{listed}"
    path = inside.any_links()
    entry = opened.stat(listed) else fail io.error(path, :missing)
    stat = if entry.kind is :link { follow(path) } else { entry }
    if stat.kind is :file { frames.push(FrameFile { name, path, stat }) }
  }

  frames
}

// Links that go round in a circle are invalid.
fn follow(link: Path) -> io.Stat fails io.Error | BrokenLink {
  (io.stat(link) catch io.Error { reason: :invalid, .. } { none })
    else fail BrokenLink { path: link.display() }
}

// Fails unless the frame is still as it was listed.
pub fn FrameFile.read(self) -> Survey {
  // Once it has been read, it's seen to be the same file, with the same size and time.
  claim if succeeds {
    netpbm.read_file returned result
      and after netpbm.read_file(_) returned _ { last io.File.stat returned seen and seen == @stat }
  }

  file = io.open(@path)
  @refuse_change(file)
  survey = netpbm.read_file(file) catch e {
    @refuse_change(file)  // A frame that's being rewritten may only seem to be a bad picture.
    fail e
  }

  @refuse_change(file)
  survey
}

fn FrameFile.refuse_change(self, file: io.File) fails io.Error {
  if file.stat() != @stat { fail file.error(:changed) }
}

// Makes a new folder of the shot's frames, whole or not at all.
pub fn save(folder: Path, shot: Shot) {
  claim if succeeds { file_trees.save_tree_with(folder, _, _) returned _ }

  // A shot has its own rule for names, and the only limit on its size is the one on each frame.
  options = system.TreeOptions {
    max_total_bytes: Size.largest(),
    max_entries: Size.largest(),
    allow_control_chars: true,
    mode: 0o666,
  }

  file_trees.save_tree_with(folder, options, (edit tree) => {
    packing.each_picture(shot, (name, picture) => add_frame(edit tree, name, picture))
  })
}

fn add_frame(edit tree: file_trees.TreeWriter, name: [u8], picture: Matte) {
  proved require picture.can_be_painted(), stays_in_folder(name)

  // The file gets exactly the bytes of the name.
  claim before file_trees.TreeWriter.add_file(_, given, _, _) {
    system.raw_name_bytes(given) == name
  }

  tree.add_file(system.decode_file_name(name), add => netpbm.write(picture, add))
}
