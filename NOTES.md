# Notes

## Rules that must always hold
1. Every pixel gets its exact label back, including holes, single pixels and regions that touch only at a
   corner. Every frame of a shot comes back so, under its own name, whether it's taken alone or with the rest.
2. Each border is stored once.
3. Each region is named once, and no space is spent on a number that a neighbor already has. Pixels that
   touch only at a corner aren't neighbors, so they may be separate regions with one label.
4. A picture is stored as row runs whenever that is smaller.
5. A large, smooth drawing becomes a tiny file, and comes back quickly.
6. A damaged file is refused with a message. It never becomes a wrong picture or a crash.
7. A run that fails leaves my files as they were, with these exceptions.
   - If the last sync fails, the exit code is 3, and the new output is whole and in place.
   - A run that's stopped by a signal while it saves may leave a hidden, unfinished `.NAME.….saving~` beside
     the output, or `.partial-tree-of-NAME` for `unpack`, until that output is next saved.
   - With very few open files allowed, a failed `unpack` may leave that hidden folder too.
8. No file makes `decode` or `unpack` build a picture of more pixels than the limit, and the limit never
   changes the answer for a file that's within it. Refusing a file takes time and memory that follow its
   length, whatever size it declares.
9. A shot is never larger than its frames' separate compressed files, plus their names, plus 16 bytes a
   frame. A held frame costs at most its name and 16 bytes.
10. No shot file, however it was forged, makes `unpack` put a frame outside its folder, or one frame over
    another.
11. A shot numbered 1, 2, 3 and so on has the same order and the same held frames as it would with its
    numbers padded to one width.
    - `pack` and `decode --frame` compare names from the left. Where both have a digit from 0 to 9, their whole
      runs of digits are compared as numbers, of any length, and leading zeros make no difference. Everywhere
      else their bytes are compared, so a minus sign or a dot is never part of a number.
    - Names that differ only in leading zeros are all packed, in the order of their bytes.
    - The first frame, the frame before a held one and the first frame at fault all follow this order.
12. Files that were saved before still open. A shot keeps the order in which it was packed, which in older
    ones is that of their names' bytes.
13. A picture file is never replaced by a compressed one, nor a compressed one by a picture. The exception
    is a file that arrives after the last look at the output, which comes once the new file has been
    written. That one is replaced, so two commands shouldn't be given one output at once.
14. When `pack` succeeds, the shot has every frame that the folder had throughout, as they all stood at one
    moment, with two exceptions. A write that leaves a frame's size and time alone may go unnoticed. Frames
    that are swapped away and back, in step with `pack`'s three looks at each, may be mixed.

## Other rules
- Things are judged in this order, and the first fault is the one that's reported.
  1. `pack` lists its folder, and follows all of its frames' links.
  2. The output may not be the same file as the input or any frame, even through a link or a redirected
     standard stream. One terminal or socket may be both.
  3. The output may not break rule 13. For `unpack`, nothing may have its folder's name, not even an empty
     folder or a broken link.
  4. The input's contents come last. For a compressed picture or a shot, that's its signature, its checksum,
     its header, the limit on pixels, and then its body. So a damaged file is called damaged, whatever size
     it declares. A shot's list of frames counts as its header.
- A picture's labels, size and maximum sample are kept, but its header's comments and spacing needn't be. A
  vertical tab there counts as a space.
- A picture file with anything after its last row, such as a second picture, is refused, since that part
  would be lost. So is one with a sample above its header's maximum.
- A picture has from 1 to 2,147,483,647 pixels on each side, as in Netpbm's own tools.
- A link to a frame may lead out of the folder. One that leads to a folder, a pipe or a device is ignored.
- The control characters, which a frame's name may not have, are U+0000 to U+001F and U+007F to U+009F.
- `unpack` doesn't make the folders above its own. If another `unpack` is still making that folder, it gives
  way, with exit code 3.
- A shot is refused if it has a name that `pack` wouldn't take, or unless its names are all in the order of
  rule 11, or all in the order of their bytes.
- One checksum covers a whole shot. If a frame's body is forged, and the checksum made right, only a command
  that builds that frame notices.
- In a shot, what stays still costs little: 24 drawings, in which two of five characters move before a
  detailed set, take at most half as much as their separate files.
- Any one frame of a shot that `pack` made takes no longer than about 30 separate ones, once the shot has been
  read and checked. Packing and unpacking take at most about twice as long as a command for each frame. Their
  memory follows a few frames and the shot's length.
- Faster decoding alone isn't worth a new version of the format.
