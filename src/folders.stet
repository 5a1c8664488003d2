// A shot as a folder, with a picture file for each frame.
import file_trees
import io
import system
import ./frame_order { sort_key }
import ./netpbm
import ./packing
import ./shot { Shot, is_picture_name, stays_in_folder }
import ./matte { Matte }

// The name is the file's own bytes, which needn't be UTF-8.
pub data FrameFile { name: List<u8>, path: Path }

// A frame's link that leads nowhere, or in a circle.
pub data BrokenLink { path: Text }

// Lists the frames in order, and fails for the first whose link can't be followed.
pub fn list(folder: Path) -> List<FrameFile> fails io.Error | BrokenLink {
  var files = List<FrameFile>()
  for listed in io.list_names(folder) {
    name = system.raw_name_bytes(listed)
    path: Path = "{folder}/{listed}"
    if is_picture_name(name) { files.push(FrameFile { name, path: path.any_links() }) }
  }

  files.sort_by(file => sort_key(file.name))
  files.filter(file => leads_to_file(file.path))
}

// A link may lead anywhere, since a shot is often put together from links to renders.
fn leads_to_file(path: Path) -> Bool fails io.Error | BrokenLink {
  kind = io.stat_no_follow(path)?.kind
  if kind != :link { return kind == :file }

  // Links that go round in a circle are invalid.
  target = (io.stat(path) catch io.Error { reason: :invalid, .. } { none })
    else fail BrokenLink { path: path.display() }

  target.kind == :file
}

// Makes a new folder of the shot's frames, whole or not at all.
pub fn save(folder: Path, shot: Shot) {
  claim if succeeds { file_trees.save_tree_with(folder, _, _) returned _ }

  // A shot has its own rule for names, and the only limit on its size is the one on each frame.
  options = system.TreeOptions {
    max_total_bytes: Size.largest(),
    max_entries: Size.largest(),
    allow_control_chars: true,
    mode: 0o666,
  }

  file_trees.save_tree_with(folder, options, (edit tree) => {
    packing.each_picture(shot, (name, picture) => add_frame(edit tree, name, picture))
  })
}

fn add_frame(edit tree: file_trees.TreeWriter, name: [u8], picture: Matte) {
  proved require picture.can_be_painted(), stays_in_folder(name)

  // The file gets exactly the bytes of the name.
  claim before file_trees.TreeWriter.add_file(_, given, _, _) {
    system.raw_name_bytes(given) == name
  }

  tree.add_file(system.decode_file_name(name), add => netpbm.write(picture, add))
}
