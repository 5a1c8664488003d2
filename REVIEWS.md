# Reviews

## 2027-01-08, after "Read frame numbers as numbers"
I found no wrong pixel, lost file or crash. There's one minor bug, in `pack`'s speed.

### Bug: moving stripes take nearly three times as long to pack as to encode
These are 20 frames of 4K, with upright stripes two pixels wide. The left 30% slide a pixel each frame.

    mkdir stripes
    python3 -c '
    for t in range(20):
        row = bytes((x + t * (x < 1152)) // 2 % 2 for x in range(3840))
        open(f"stripes/{t}.pgm", "wb").write(b"P5 3840 2160 255\n" + row * 2160)'
    time (for f in stripes/*; do ./fcb encode $f one.fcb; done)
    time ./fcb pack stripes shot.fcb

- **Right:** about 6 s at most. NOTES.md says that packing takes "at most about twice as long as a command
  for each frame", and README.md that the slowest shots found take "up to twice as long".
- **Seen:** `pack` took 7.3 to 8.4 s, against 2.6 to 3.1 s for the 20 commands. That's 2.5 to 3.0 times as
  long, in four runs on four cores. Such frames still come back exactly. Only regular stripes went over twice.

### For the owner to decide
Each of these follows the rules as they're written, and could still hurt a user.
1. **Should `pack` warn of a frame that it leaves out?** If `m.3.pgm` is a link to a render that's gone, or
   on a disk that isn't mounted, the shot is saved without it, with exit code 0 and no message. The same
   goes for `m.4.PGM`. Someone who then deletes the folder has lost that second frame.
2. **Should `unpack` limit a whole shot?** `--max-pixels` is for each frame. A shot of 76 bytes, with a blank
   16,384 × 8,192 frame and seven held ones, wrote 1.07 GB. Each 10 bytes or so add 134 MB, so a small
   file from another studio can fill a disk. The owner has accepted the like for memory: a checkerboard of
   666 bytes took 3.5 GB to decode.
3. **Is a torn picture acceptable while a renderer writes through a mapping?** NOTES.md allows it. Of 100
   encodes of such a file, 13 saved a mixture of two pictures, with exit code 0, and 3 were refused. With
   ordinary writes, or replacement by renaming, none of 300 runs of `pack` saved a mixture.
4. **Should an ambiguous name have its own message?** With `m.1.pgm` and `m.01.pgm` in a shot,
   `--frame m.001.pgm` says that it has no such frame, though two match.
5. **Should a shot in the new order have a new version?** The build from before this ticket says that a sound
   one "doesn't describe a shot", which reads as a bad file, and not as a reason to upgrade.

### What I tried
- The order and `--frame`, against a comparison written from the ticket: 150 folders of random names, with
  ties, long numbers, signs and dots, and 3,000 lookups. Also 38 odd names, such as ones of 255 bytes.
- 4,000 generated shots, of every kind of pixel, with sizes and borders at the edges of strips and tiles, and
  up to 45 frames. I checked every pixel, the held frames and the bound on size, and took some frames alone.
- The times of 28 patterns, such as stripes, dither, noise, a winding path and a label for every pixel.
  Also three busy frames of exactly the default limit, and a shot of 30,000 frames.
- The build from before this ticket: its shots open in their old order, and a padded one has the same bytes.
- 3,000 shots with changed bytes and a right checksum. None crashed, and no refusal left a folder.
- Odd headers, files that are joined or empty, slow pipes, links, the output as the input, closed streams,
  full output, three `unpack`s at once, a folder that appears meanwhile, and a kill followed by a retry.
- Not tried: a disk that ignores case, a user without permission, and the worst case for memory.
