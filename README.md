# fcb, the Flat Color Boundary Coder

`fcb` makes animation mattes small, without changing a pixel. A matte is a picture in which each pixel
holds a *label*, the number of a character or a prop, so it's made of flat regions. `fcb` stores the borders
between the regions, and then each region's label, and a 4K drawing comes to a few kilobytes. A speckled
picture is stored as *row runs*, the stretches of one label along each row, whenever that is smaller.

## Compress a picture
These commands build the program, draw a sample matte, compress it and get it back. Run them in this folder.

    stet build -o fcb
    python3 test/draw_scene.py 3840 2160 1 > frame.pgm
    ./fcb encode frame.pgm frame.fcb
    ./fcb decode frame.fcb back.pgm
    cmp frame.pgm back.pgm

The picture takes 8,294,417 bytes, and frame.fcb takes 2,793. `cmp` prints nothing, since nothing was lost.

A picture is a binary PGM or PPM file, with 8 or 16 bits to a sample. In a PPM, each color is a label.
To use standard input or output in place of a file, name the file `-`.

## Compress a shot
A *shot* is a folder of frames, which `pack` makes into one file. This sample has three drawings, and shows
each of them for two frames.

    SHOWN=2 python3 test/draw_shots.py still 1920 1080 3 frames
    ./fcb pack frames shot.fcb
    ./fcb list shot.fcb

The six frames take 12 MB, or 41 kB if each is compressed alone, and shot.fcb takes 9 kB. `list` prints
their kind, width, height and maximum sample, and then their names:

```
P5 1920 1080 255
new m.0000.pnm
held m.0001.pnm
new m.0002.pnm
held m.0003.pnm
new m.0004.pnm
held m.0005.pnm
```

A *held* frame has the same pixels as the one before, and costs little more than its name. A new drawing is
stored whole, or as a *patch* that is laid over the one before and is clear where the set stays still.

You can take out one frame, or all of them into a new folder.

    ./fcb decode --frame m.0002.pnm shot.fcb one.pgm
    ./fcb unpack shot.fcb back
    diff -r frames back

The frames are the folder's files, or links to files, whose names end in `.pgm`, `.ppm` or `.pnm`, in any
case, and don't begin with a dot. They all need the same kind, size and maximum sample, and names in UTF-8
with no control character.

Frames go in the order of their names, and keep their spelling. A run of digits counts as a number, so
`m.9.pnm` comes before `m.10.pnm`, and `--frame m.2.pnm` finds `m.0002.pnm` unless a frame has exactly that
name. Case matters, so it doesn't find `m.2.PNM`.

## When a command refuses
An output is saved whole or not at all. A command that fails says why, and has one of these exit codes.

| Code | Meaning |
|-:|-|
| 1 | The input is a bad picture, is damaged, is over the limit on pixels, or lacks the frame that you named. |
| 2 | The command is wrong, or its input can't be read. |
| 3 | The output can't be written. |
| 141 | Standard output was a pipe that closed. There's no message for this. |

**A slip in the output's name is refused,** with code 2. `encode` and `pack` won't replace a picture, which
is any file that begins with `P5` or `P6`. `decode` won't replace a compressed file, which begins with `FCB`
or `FCS`. That holds through a link too, but standard output, pipes and devices aren't examined. `unpack`
won't use a folder that already exists. An old output that can't be read is left alone, with code 3.

**Input that changes while it's read is refused,** with code 2. For `pack`, that covers the folder or any
frame being replaced or rewritten before it has been read. A frame's link that leads nowhere, or in a circle,
has the same code.

**An enormous picture is refused,** since a file of a few bytes can describe one. `decode` and `unpack` allow
a width times height of 134,217,728 pixels, which admits a 16K frame. `--max-pixels N` sets another limit,
from 1 to 9,223,372,036,854,775,807. The other commands have no such limit.

## What is proved, and what is only tested
**That a whole picture or shot comes back is only tested.** No proof says that borders, the method that suits
most drawings, give their picture back, or that patches do. Nor does one say that a command saves the very
bytes that it coded or decoded.

### Proved
`stet prove --thorough` proves these rules for every input. The proofs suppose that memory doesn't run out,
and that Stet's library does what it says. Each rule is followed by what its proof leaves out.

**Row runs come back.** For any valid picture within the limit, a file of row runs is accepted, and gives
back every run's length and exact label. Under either method, the coder gives back any bits, numbers and
regions' names, and a picture's file passes its checksum and gives back its method, size and coded data.
- Finding the runs in the pixels, and painting them again, are only tested.

**No file can crash the decoder, except by using up its memory.** That covers both methods and shots, from
the checksum to the last painted byte. A picture's file whose checksum is wrong is refused, and no file gives
a region a label that was ruled out for it.
- The proof leaves out a count, in src/counts.stet, that would need terabytes of memory or years of work to
  overflow. It says nothing of how long decoding takes, or of reading and saving the files.
- A shot's checksum is only tested, and so is that the labels ruled out are the neighbors'.

**No picture, frame or patch whose header is over the limit is decoded.** A picture's file is refused for its
size exactly when its signature, checksum and header are accepted, and it declares too many pixels. Judging
those takes no memory beyond the file's own.
- For a shot, those last two sentences are only tested. So is that a decoded picture has just the pixels that
  its header declares, and so are the default, the reading of N, and the refusal's speed, words and exit code.

**A picture's file is made by the smaller method,** and borders win a tie. Borders are only given up early if
the finished row runs are already smaller, or if a strip of 64 rows has over two billion runs.
- That the cores hand each other their work intact, and what a shot stores for a frame, are only tested.

**The output is only written once the input has been accepted,** and nothing else changes a file. `unpack` is
the exception, since it decodes the frames while it fills a hidden folder. A command that saves only succeeds
if the save did.
- Which inputs are refused, noticing that the output is the input, and that a bad frame leaves no folder, are
  only tested.

**No save begins over a file that was just seen to be of the other kind,** which is a picture for `encode` and
`pack`, and a compressed file for `decode`.
- That the right file's first bytes are read, that other files are still replaced, and the last look once the
  new file has been written, are only tested.

**`pack` checks every frame after reading it,** and only takes one that is still the file that it listed, with
the same size and time.
- That the list has every frame, and is of one moment, is only tested.

**A shot's names are safe, however it was forged.** In a shot that is accepted, no two frames have the same
name, and no name is empty, begins with a dot, or has a slash or a zero byte. `unpack` names a frame's file
with exactly those bytes.
- Some disks take `a.pgm` and `A.pgm` for one name. There it's left to Stet's library to refuse the second,
  and that wasn't tried.

**A frame's own name always finds it in the shot's list.** Any other name finds a frame exactly when that one
alone matches it.
- That numbers are matched rightly, and that `decode --frame` then gives that frame's picture, are only tested.

**A frame adds at most its name and 16 bytes to a shot,** plus its own file's size unless it's held. That is
for names of under 256 MB.
- That a repeated frame is always held, and that `pack` codes a whole drawing as `encode` does, are only tested.

### Only tested
`stet test --thorough --scripts` runs the tests, which also check the following.
- Every pixel comes back, by either method. The pictures include generated ones, every 3 × 3 one of two
  labels, 8K frames, and ones of 2 × 40,000,000 and 70,000,000 × 2.
- Every frame comes back under its name, alone or with the rest, in generated, large and long shots.
- The program writes the same files as the plain version in src/plain/. A file, a pipe, a single core and any
  order of the encoder's jobs all give the same bytes.
- Each border is stored once, and each region is named once, with its earlier neighbors ruled out.
- Large drawings stay near the sizes below. A still set's shot takes under a third of its separate files'
  size, or under half if its characters are finely drawn.
- Padding a shot's numbers changes neither its order nor its held frames.
- A picture's file or a shot with a changed bit or a missing end is refused. A forged one, with a right
  checksum, is refused or gives whole pictures.
- The encoder doesn't crash. Its limits on labels and runs are tested with smaller numbers than the real ones.
- If a picture, a folder or a frame changes at any one point, one moment's input is saved, or it's refused.
- A kill, a power cut or a failing disk leaves the old output or the new one, and no folder or all of it.
- Files that were saved in version 1 of the format, and shots in the older order, still open.

## Known limits
**Files from other people**
- `--max-pixels` limits each frame and not a whole shot, so a tiny shot can fill a disk.
- A small file within the limit can still take a lot of memory, up to about 16 GB at the default. See
  "Choosing a limit" below.
- `pack` stores at least every 20th drawing whole, so one frame needs at most 20 to be decoded. That holds
  only in a shot that `pack` made, and a forged one may need them all.

**Files that change meanwhile**
- A write that leaves a file's size and time alone may go unnoticed. So a picture that is written through a
  mapping while it's read may be saved torn, with its pixels as they were read.
- `pack` looks at each frame three times. Frames that are swapped away and back in step with those looks may
  be mixed. A frame that is added meanwhile may be left out.
- A file that arrives after the last look at the output is replaced, whatever its kind. So don't give two
  commands one output at once, since both may succeed.

**Failures**
- With very few open files allowed, a failed `unpack` may leave its hidden folder, `.partial-tree-of-NAME`.
- A command that is stopped by a signal may leave a hidden, unfinished file or folder beside its output.

**Names**
- A name that matches two frames, and spells neither, gets "no frame named". An example is `m.001.pgm`, in a
  shot that has both `m.1.pgm` and `m.01.pgm`.
- An older `fcb` may refuse a shot that has an ending such as `.PGM`, or whose order isn't also that of its
  names' bytes.

**Pictures that don't suit it**
- Nothing follows motion, so the drawings of a pan take as much in a shot as they do apart.
- A drawing that is best as row runs always has its patch as row runs, even if borders would be smaller.
- Fine stripes or checks that move over most of the frame take about twice as long to pack as to encode one
  by one. One frame of half-moving speckle or dither can take as long to decode as 25 separate ones.
- Noise doesn't shrink. In full color it grows by 5 to 10%, and 4K of it takes over 20 s and about 500 MB
  each way.
- A picture with more than 4,294,967,295 labels is refused. One with more than 2,147,483,648 runs in a strip
  of 64 rows is always stored as row runs, and a file whose borders enclose more runs there than 32 bits can
  number is refused.

## Finding your way around
`stet doc FILE --code` prints a source file without its proofs.

| In src/ | What it has |
|-|-|
| main, options | The five commands, and the command line |
| inputs, outputs, failures | Reading their input, guarding their output, and wording what goes wrong |
| container | A picture's file, and the choice of method |
| shot, packing, folders, frame_order | A shot's file, the choice for each frame, its folder, and the order of names |
| patches, spans | Cutting and laying a patch, which is tried if it's likely to save a third, and kept if it's smaller |
| netpbm, scanning, matte | Reading a picture into runs, a strip of 64 rows at a time, and painting it again |
| borders, row_runs | The two methods |
| cracks, strip_cracks, courses, walk | The cracks between unlike pixels, and the order in which they're followed |
| walker, forecast, recording, pipeline | The encoder's walk, in stages that run on different cores |
| tracing | The decoder's walk |
| turns, trail, curve | Predicting a turn from the last ones, and from a curve fitted to them |
| pieces, regions, naming, weights, palette | Joining runs into regions, and coding their labels |
| arithmetic, adaptive, mixing | The arithmetic coder, and the chances that it learns |
| round_trips, forgeries | The claims that things come back, and that no file crashes the decoder |
| reader, specs/ | What a file says, and the lemmas, for the proofs |
| plain/ | The same format, coded in the plainest way, for the tests |
| end_to_end/ | Tests of whole commands, on a simulated machine |

In test/, the `draw_` scripts make sample pictures and shots, and program.py, formats.py and
shot_round_trip.py are helpers. The rest test the built program. To try more of the generated pictures or
forgeries, run test/generated_pictures.py or test/forged_pictures.py in an empty folder, with `PROGRAM`
naming the built program and `SEEDS=1000:2000`. The scripts in slow/ are run by hand, as shown below.

## Measurements
No studio's mattes were at hand, so all of these pictures were drawn by scripts, and the program was tuned on
them. Times are for four cores, with each output saved and synced. `STET_CORES=1` uses one core, and gives
the same bytes. Memory follows the number of runs and the length of the borders, and not the area.

### Pictures
    python3 slow/draw_pictures.py pictures
    python3 slow/time_pictures.py pictures tmp ./fcb

| Picture | Size | Compressed | Encode | Decode |
|-|-:|-:|-:|-:|
| 4K inked drawing | 8.3 MB | 8.6 kB | 17 ms | 33 ms |
| 8K inked drawing | 33 MB | 13 kB | 32 ms | 62 ms |
| 4K drawing in color | 25 MB | 8.1 kB | 20 ms | 47 ms |
| 4K of 16-bit object numbers | 17 MB | 84 kB | 53 ms | 89 ms |
| 4K dissolve, as row runs | 8.3 MB | 1.3 MB | 570 ms | 280 ms |

None of those takes over 41 MB of memory. For comparison, `xz -9e` makes 28,572 bytes of the first example's
picture, which is ten times what `fcb` makes.

### Shots
    python3 test/draw_shots.py still 3840 2160 24 still    # or pan, stripes1 or strokes100
    python3 slow/time_shots.py ./fcb still
    python3 slow/check_pack_speed.py ./fcb                 # tries the slowest patterns known

Each shot has 24 drawings in 4K, with five characters before an inked set, and two of them move. In brackets
are the figures for a file and a command for each frame. None of these takes over 35 MB of memory.

| Shot | Size | Pack | Unpack | Slowest frame alone |
|-|-:|-:|-:|-:|
| Still set | 57 kB (243 kB) | 0.30 s (0.35 s) | 0.26 s (0.65 s) | 95 ms (27 ms) |
| Pan, in which the set moves too | 240 kB (240 kB) | 0.26 s (0.32 s) | 0.45 s (0.56 s) | 31 ms (23 ms) |
| Shirts with stripes one pixel high | 72 kB (255 kB) | 0.86 s (0.63 s) | 1.30 s (1.59 s) | 919 ms (66 ms) |
| 100 more ink strokes on each character | 331 kB (742 kB) | 0.52 s (0.43 s) | 0.35 s (0.79 s) | 197 ms (33 ms) |

### Choosing a limit
The most memory that any file, valid or forged, has been made to take is **115 bytes for each pixel**, plus
30 MB and the file's own length. So for `--max-pixels`, divide the memory that you can spare by 115. For
example, 4 GB allows about 34,000,000 pixels. A shot also keeps the frame before, so allow **130 bytes for
each pixel** of one frame, 100 bytes a frame for their list, and 1.5 times the length of its two longest names.

This is measured, and not proved. The costliest files known are checkerboards in 16-bit color, and the worst
one at the default limit took 14.1 GB and 53 s to decode. These commands measure smaller ones.

    stet build slow/costly.stet -o tmp/costly
    python3 slow/check_memory.py ./fcb tmp/costly

If you limit address space, as `ulimit -v` does, allow 210 bytes for each pixel, plus 1 GB and twice the
file's length. That wasn't measured for shots.
