# Reviews

## 2027-01-08, after "Read frame numbers as numbers"
I found no wrong pixel, lost file or crash. There's one minor bug, in `pack`'s speed.

### Bug: moving stripes take nearly three times as long to pack as to encode
These are 20 frames of 4K, with upright stripes two pixels wide. The left 30% slide a pixel each frame.

    mkdir stripes
    python3 -c '
    for t in range(20):
        row = bytes((x + t * (x < 1152)) // 2 % 2 for x in range(3840))
        open(f"stripes/{t}.pgm", "wb").write(b"P5 3840 2160 255\n" + row * 2160)'
    time (for f in stripes/*; do ./fcb encode $f one.fcb; done)
    time ./fcb pack stripes shot.fcb

- **Right:** about 6 s at most. NOTES.md says that packing takes "at most about twice as long as a command
  for each frame", and README.md that the slowest shots found take "up to twice as long".
- **Seen:** `pack` took 7.3 to 8.4 s, against 2.6 to 3.1 s for the 20 commands. That's 2.5 to 3.0 times as
  long, in four runs on four cores. Such frames still come back exactly. Only regular stripes went over twice.

### For the owner to decide
Each of these follows the rules as they're written, and could still hurt a user.
1. **Should `pack` warn of a frame that it leaves out?** If `m.3.pgm` is a link to a render that's gone, or
   on a disk that isn't mounted, the shot is saved without it, with exit code 0 and no message. The same
   goes for `m.4.PGM`. Someone who then deletes the folder has lost that second frame.
2. **Should `unpack` limit a whole shot?** `--max-pixels` is for each frame. A shot of 76 bytes, with a blank
   16,384 × 8,192 frame and seven held ones, wrote 1.07 GB. Each 10 bytes or so add 134 MB, so a small
   file from another studio can fill a disk. The owner has accepted the like for memory: a checkerboard of
   666 bytes took 3.5 GB to decode.
3. **Is a torn picture acceptable while a renderer writes through a mapping?** NOTES.md allows it. Of 100
   encodes of such a file, 13 saved a mixture of two pictures, with exit code 0, and 3 were refused. With
   ordinary writes, or replacement by renaming, none of 300 runs of `pack` saved a mixture.
4. **Should an ambiguous name have its own message?** With `m.1.pgm` and `m.01.pgm` in a shot,
   `--frame m.001.pgm` says that it has no such frame, though two match.
5. **Should a shot in the new order have a new version?** The build from before this ticket says that a sound
   one "doesn't describe a shot", which reads as a bad file, and not as a reason to upgrade.

### What I tried
- The order and `--frame`, against a comparison written from the ticket: 150 folders of random names, with
  ties, long numbers, signs and dots, and 3,000 lookups. Also 38 odd names, such as ones of 255 bytes.
- 4,000 generated shots, of every kind of pixel, with sizes and borders at the edges of strips and tiles, and
  up to 45 frames. I checked every pixel, the held frames and the bound on size, and took some frames alone.
- The times of 28 patterns, such as stripes, dither, noise, a winding path and a label for every pixel.
  Also three busy frames of exactly the default limit, and a shot of 30,000 frames.
- The build from before this ticket: its shots open in their old order, and a padded one has the same bytes.
- 3,000 shots with changed bytes and a right checksum. None crashed, and no refusal left a folder.
- Odd headers, files that are joined or empty, slow pipes, links, the output as the input, closed streams,
  full output, three `unpack`s at once, a folder that appears meanwhile, and a kill followed by a retry.
- Not tried: a disk that ignores case, a user without permission, and the worst case for memory.

## 2027-01-08, a second review of the same code
I looked where the review above didn't, and found no wrong pixel or crash. There's one more minor bug, in a
shot's size.

### Bug: with finely drawn characters, a still set's shot takes well over half as much as its files
This is the still set of test/films.py, in 4K. In `stripes`, the two characters that move have a shirt with
stripes K pixels high. In `strokes`, all five have K more strokes of the set's own ink.

    cat > dress.py <<'END'
    import films, math, random, sys
    from drawings import arc, ribbon
    kind, k, plain = sys.argv[1], int(sys.argv[2]), films.add_character
    def dressed(canvas, n, t):
        plain(canvas, n, t)
        x, rng = int(3840 * (.14 + .18 * n + .08 * math.sin(t / 20))), random.Random(n)
        if kind == "stripes" and n % 2:
            for y in range(800, 1600):
                canvas.rows[y + t][x - 200:x + 200] = bytes([240 + n + y // k % 2]) * 400
        if kind == "strokes":
            for _ in range(k):
                path = arc(rng, x + rng.gauss(0, 150), rng.gauss(1100, 250), 200)
                canvas.fill(ribbon(path, [3] * len(path)), 1)
    films.add_character = dressed
    films.save(f"{kind}{k}", films.still(3840, 2160, 24), 1)
    END
    PYTHONPATH=test python3 dress.py stripes 2
    for f in stripes2/*; do ./fcb encode $f -; done | wc -c
    ./fcb pack stripes2 - | wc -c

- **Right:** at most 50%. NOTES.md says that "24 drawings, in which two of five characters move before a
  detailed set, take at most half as much as their separate files". The last column shows that there's room:
  it's the 24 files of just the two that move, with no set.
- **Seen:** up to 100%, as below. Every frame still comes back exactly.

| Kind and K | Separate files | Shot | The two that move |
|-|-:|-:|-:|
| stripes 1 | 255,164 B | 255,155 B (100%) | 38,645 B |
| stripes 2 | 249,744 B | 200,045 B (80%) | 35,638 B |
| stripes 3, which keeps the rule | 244,158 B | 63,689 B (26%) | 31,690 B |
| strokes 100 | 741,747 B | 470,390 B (63%) | 218,804 B |
| strokes 50 | 474,384 B | 253,262 B (53%) | 113,916 B |

### For the owner to decide
No written rule forbids these.
1. **Should `pack` notice that its folder was replaced?** I pointed a link, `latest`, at another render 0.15 s
   into `pack latest shot.fcb`. The shot had the first 7 to 9 frames of the old render and the rest of the
   new, with exit code 0 and no message. Renaming the two folders did the same. That's 10 runs of 10, and
   neither render's files changed.
2. **Should `encode` refuse to replace a picture?** In a folder of two frames, `fcb encode *.pnm` replaces the
   second with the first's compressed file, with exit code 0. `cp` would lose it too.
3. **Should a shot with over 19 patches in a row be refused?** README.md says that one frame never needs more
   than 20 to be decoded, but only `pack` sees to that. The last frame of a forged 4K shot with 499 patches
   took 3.2 s, against 22 ms for its first.

### What I tried
- The sizes and times of about 30 kinds of 4K shot, with bricks, stipple, screen tone, hair, line art in two
  labels, shared labels, and labels that change in every frame. All came back exactly. None was clearly over
  the limits on time.
- The worst case for memory: slow/memory.py, 16 more sizes, 12 shots with 19 patches, and a list of two million
  frames. All kept within README.md's figures.
- 3,864 generated shots of long, thin pictures, up to 1,048,576 pixels on a side, with runs of about 64 and 256
  pixels, up to 3,000 labels, and `STET_CORES` from 1 to 256. Every pixel came back.
- Builds with `--dev` and `--no-avx512`. They packed four shots to the same bytes, and unpacked them exactly.
  A copy of the curve's filter in C stayed finite on 6,000 repeating borders of 100,000 steps.
- About 65 commands with odd paths or settings: trailing slashes, `..` after a link, names of 255 bytes or not
  in UTF-8, a shot inside its own folder, piping into itself, input that's partly read, appended output,
  umasks, and limits on file size, stack and open files. With only 6 or 8 open files allowed, a failed `unpack`
  left its `.partial-tree-of-NAME`. Rule 7 allows that only after a signal, but no user has so low a limit.
- 500 encodes of a picture that was being rewritten in place. 75 were refused, and none was torn.
- Not tried, since this machine doesn't allow them: a disk that ignores case, a user without permission, and
  another kind of processor.
