// A shot as a folder, with a picture file for each frame.
import io
import system
import ./shot { is_picture_name }

// The name is the file's own bytes, which needn't be UTF-8.
pub data FrameFile { name: List<u8>, path: Path }

// Lists the frames in the order of their names' bytes.
pub fn list(folder: Path) -> List<FrameFile> fails io.Error {
  var files = List<FrameFile>()
  for listed in io.list_names(folder) {
    name = system.raw_name_bytes(listed)
    path: Path = "{folder}/{listed}"
    if is_picture_name(name) and leads_to_file(path) {
      files.push(FrameFile { name, path: path.any_links() })
    }
  }

  files.sort_by(file => file.name[..])
  files
}

// A link may lead anywhere, since a shot is often put together from links to renders.
fn leads_to_file(path: Path) -> Bool fails io.Error {
  kind = io.stat_no_follow(path)?.kind
  if kind != :link { return kind == :file }

  // Links that go round in a circle are invalid.
  target = io.stat(path.any_links()) catch io.Error { reason: :invalid, .. } { none }
  target?.kind == :file
}
