# Notes

## Open questions about the spec
- Is a last look at the output enough for rule 15? It's examined before the work, and again once the new
  file has been written. But no rename can depend on what it replaces, so a file that another program, or
  another `fcb`, puts there during the final sync is still replaced.
- Are three looks at a frame enough for rule 16? `pack` lists the folder twice, and then compares each frame
  as it reads it. Frames, or what their links lead to, could be swapped away and back in step with all three.
  That has only been seen with a link that was switched to and fro without a pause.

## Rules that must always hold
1. Every pixel gets its exact label back, including holes, single pixels and regions that touch only
   at a corner.
2. Each border is stored once.
3. Each region is named once, and no space is spent on a number that a neighbor already has.
4. A picture is stored as row runs whenever that is smaller.
5. A large, smooth drawing becomes a tiny file, and comes back quickly.
6. A damaged file is refused with a message. It never becomes a wrong picture or a crash.
7. A run that fails leaves my files as they were, with two exceptions. If the last sync fails, the exit
   code is 3, and the new output is whole and in place. A run that's stopped by a signal while it saves
   may leave a hidden, unfinished `.NAME.….saving~` beside the output, until that output is next saved.
   The same goes for `unpack`'s folder, whose unfinished form is `.partial-tree-of-NAME`.
8. No file makes `decode` or `unpack` build a picture of more pixels than the limit. Refusing one takes
   time and memory that follow the file's length, whatever size it declares.
9. The limit never changes the answer for a file that's within it.
10. Every frame of a shot comes back under its own name with every label exact, whether it's taken alone
    or with the rest.
11. A shot is never larger than its frames' separate compressed files, plus their names, plus 16 bytes a
    frame. A held frame costs at most its name and 16 bytes.
12. No shot file, however it was forged, makes `unpack` put a frame outside its folder, or one frame over
    another.
13. A shot numbered 1, 2, 3 and so on has the same order and the same held frames as it would with its
    numbers padded to one width.
14. Shots that were packed before still open, with their frames in the order in which they were packed.
15. A picture file is never replaced by a compressed one, nor a compressed one by a picture.
16. When `pack` succeeds, the shot has every frame that the folder had throughout, as they all stood at one
    moment, bar a write that leaves size and time alone.

## Other rules
- Pictures are binary PGM and PPM. Their labels, size and maximum sample are kept, but a header's
  comments and spacing needn't be. A vertical tab there counts as a space.
- Faster decoding alone isn't worth a new version of the format.
- A compressed file is judged in this order: its signature, its checksum, its header, the limit on
  pixels, and then its body. So a damaged file is called damaged, whatever size it declares.
- Pixels that touch only at a corner aren't neighbors, so they may be separate regions with one label.
- A picture file with anything after its last row, such as a second picture, is refused, since that
  part would be lost. So is one with a sample above its header's maximum.
- A picture file that changes while it's read is refused, with exit code 2. A write that leaves its size
  and time alone, as one through a mapping can, may go unnoticed. The pixels are then saved as they were
  read.
- When both methods give the same size, the picture is stored as borders.
- A picture has from 1 to 2,147,483,647 pixels on each side, as in Netpbm's own tools.
- A picture with more than 4,294,967,295 labels is refused. One with more than 2,147,483,648 runs in a
  strip of 64 rows is always stored as row runs.
- The output may not be the same file as the input, even through a link or a redirected standard stream.
  One terminal or socket may be both.
- Rule 15 is checked next, before the input's contents are judged. An old output that can't be read might
  be a picture, so it's left alone, with exit code 3.
- `pack` and `decode --frame` compare names from the left. Where both have a digit from 0 to 9, their whole
  runs of digits are compared as numbers, of any length, and leading zeros make no difference. Everywhere
  else their bytes are compared, so a minus sign or a dot is never part of a number.
- Names that differ only in leading zeros are all packed, in the order of their bytes.
- The first frame, the frame before a held one and the first frame at fault all follow that order.
- A shot may not be the same file as any of its frames. That's checked before any frame is judged.
- A link to a frame may lead out of the folder. A frame or a link that can't be read has exit code 2. All the
  links are followed before any frame is judged. One that leads to a folder, a pipe or a device is ignored.
- The control characters, which a frame's name may not have, are U+0000 to U+001F and U+007F to U+009F.
- `unpack` refuses anything that has its folder's name, even an empty folder or a broken link, before it
  reads the shot. It doesn't make the folders above. If another `unpack` is still making that folder, it
  gives way, with exit code 3.
- A shot is judged in the same order as a picture's file, and its list of frames counts as its header. It's
  refused if it has a name that `pack` wouldn't take, or names that are out of order. They may all be
  in `pack`'s order, or all in the order of their bytes, which it used to follow.
- One checksum covers a whole shot. If a frame's body is forged, and the checksum made right, only a
  command that builds that frame notices.
- In a shot, what stays still costs little: 24 drawings, in which two of five characters move before a
  detailed set, take at most half as much as their separate files.
- Any one frame takes no longer than about 30 separate ones, once the shot has been read and checked.
  Packing and unpacking take at most about twice as long as a command for each frame. Their memory follows
  a few frames and the shot's length.
