# fcb, the Flat Color Boundary Coder

A lossless compressor for animation mattes, in which each pixel holds the number of a character or a
prop. It follows each border between regions once, arithmetic-codes its turns, and then names each
region, ruling out its neighbors' numbers. A picture is stored as row runs when that's smaller.

    stet build -o fcb
    python3 test/draw_scene.py 3840 2160 1 > frame.pgm    # draws a sample matte
    ./fcb encode frame.pgm frame.fcb
    ./fcb decode frame.fcb - | cmp - frame.pgm

Pictures are binary PGM or PPM files, with 8 or 16 bits to a sample. In a PPM, each color is a label.
Name a file `-` for standard input or output. An output file is replaced whole or not at all. The exit
code is 1 for a bad picture or a damaged file, 2 for a wrong command or input that can't be read, and
3 for output that can't be written. If standard output is a pipe that closes, it ends quietly with 141.

`encode` and `pack` won't replace a file that begins with `P5` or `P6`, nor `decode` one that begins with
`FCB` or `FCS`, whatever its name, and even through a link. The exit code is 2. Standard output, pipes and
devices aren't examined.

A file of a few bytes can describe an enormous picture, so `decode` refuses one whose width times height
is over 134,217,728 pixels, with exit code 1. That admits a 16K frame, and a color pixel counts once.
`fcb decode --max-pixels N COMPRESSED PICTURE` sets another limit, from 1 to 9,223,372,036,854,775,807.
`encode` has no such limit. A file within the limit can still be costly: see "Choosing a limit" below.

## Shots
    ./fcb pack frames shot.fcb
    ./fcb list shot.fcb                                # P5 3840 2160 255, then "new NAME" or "held NAME"
    ./fcb decode --frame m.0007.pgm shot.fcb one.pgm
    ./fcb unpack shot.fcb back

The frames are the files in the folder, or links to files, whose names end in `.pgm`, `.ppm` or `.pnm`, in any
mix of upper and lower case, and don't begin with a dot. A link with such a name that leads nowhere, or in a
circle, is refused with exit code 2. Frames go in the order of their names, and all need the same kind, size and
maximum sample, and names in UTF-8 with no control character. The shot may be `-`. `unpack` makes a new folder,
whole or not at all, and its exit code is 2 if that already exists. `--max-pixels` limits each frame for
`decode` and `unpack`. `list` builds no picture, and has no limit.

`pack` saves the frames as they all stood when it listed them. If the folder or a frame is replaced or rewritten
before it has been read, the exit code is 2 and nothing is saved. A frame that's added meanwhile, or a write
that leaves a file's size and time alone, may go unnoticed.

A run of digits in a name counts as a number, so `m.9.pgm` comes before `m.10.pgm`, and `--frame m.7.pgm`
finds `m.0007.pgm`. If a shot has both of those, each spelling gives its own frame, and any other is refused.
`list` and `unpack` spell names as they were packed. Older shots, in the order of their names' bytes, still
open in that order. Case matters in a name, so `--frame m.4.pgm` doesn't find `m.4.PGM`. An older `fcb` may
refuse a new shot that has such an ending, or whose order isn't also that of its names' bytes.

A frame with the same pixels as the one before is *held*, and costs its name and two or three bytes. Any
other is a drawing, and is stored whole, or as a *patch* that's laid over the one before and is clear where
the set stays still. A patch is tried if the borders and corners that it leaves out are likely to save a third of
the drawing's size, and kept if it's smaller. At least every 20th drawing is whole, so one frame never needs
more than 20 to be decoded. Nothing follows motion, so the drawings of a pan take as much as they do apart.

## Sizes and times
No studio's mattes were at hand, so all of these pictures are drawn by scripts. Times are for four
cores. Set `STET_CORES=1` to use one, which gives the same bytes.

The first frames are from test/draw_scene.py, which the predictions were also tuned on. The output is
thrown away.

| Picture | PGM | xz -9e | fcb | Encode | Decode |
|-|-:|-:|-:|-:|-:|
| 1920 × 1080 frame | 2.1 MB | 13,832 B | 2,036 B | 8 ms | 7 ms |
| 3840 × 2160 frame | 8.3 MB | 28,572 B | 2,793 B | 10 ms | 12 ms |
| 7680 × 4320 frame | 33 MB | 70,916 B | 4,843 B | 17 ms | 24 ms |
| 1920 × 1080 noise, 256 labels | 2.1 MB | 2.1 MB | 2.1 MB | 1 s | 0.4 s |

The speed was tuned on a shot of 48 busier frames, with each output saved and synced. It takes 2.7 s
to encode and 3.4 s to decode, or 6.3 s and 3.7 s on one core. Decoding gains little from more cores,
since each turn of a border has to be decoded before the next can be predicted.

    python3 slow/draw_pictures.py shot
    python3 slow/time_pictures.py shot out ./fcb

| Frame | Picture | fcb | Encode | Decode |
|-|-:|-:|-:|-:|
| 4K inked drawing | 8.3 MB | 8.6 kB | 17 ms, 9 MB | 33 ms, 6 MB |
| 8K inked drawing | 33 MB | 13 kB | 32 ms, 13 MB | 62 ms, 10 MB |
| 4K drawing in color | 25 MB | 8.1 kB | 20 ms, 9 MB | 47 ms, 6 MB |
| 4K of 16-bit object numbers | 17 MB | 84 kB | 53 ms, 18 MB | 89 ms, 10 MB |
| 8K of 16-bit object numbers | 66 MB | 94 kB | 87 ms, 25 MB | 157 ms, 17 MB |
| 4K dissolve | 8.3 MB | 1.3 MB | 570 ms, 41 MB | 280 ms, 12 MB |

These shots are 4K, with five characters before an inked set, and two of them move. In the pan, the set
moves too. The last four are the still set's 24 drawings, with striped shirts on the two that move, or more ink
strokes on all five. In brackets are the figures for a file and a command for each frame.

    python3 test/draw_shots.py still 3840 2160 24 still    # or pan, stripes1, stripes2, strokes50 or strokes100
    python3 slow/time_shots.py ./fcb still

| Shot | Size | Pack | Unpack | Slowest frame alone |
|-|-:|-:|-:|-:|
| Still set, 24 drawings | 57 kB (243 kB) | 0.30 s (0.35 s) | 0.26 s (0.65 s) | 95 ms (27 ms) |
| The same, each shown twice | 57 kB (485 kB) | 0.36 s (0.72 s) | 0.41 s (1.27 s) | 82 ms (26 ms) |
| Still set, 500 drawings | 1.1 MB (5.1 MB) | 6.9 s (9.3 s) | 9.4 s (19.8 s) | 149 ms (40 ms) |
| Pan, 24 drawings | 240 kB (240 kB) | 0.26 s (0.32 s) | 0.45 s (0.56 s) | 31 ms (23 ms) |
| Stripes one pixel high | 72 kB (255 kB) | 0.86 s (0.63 s) | 1.30 s (1.59 s) | 919 ms (66 ms) |
| Stripes two pixels high | 66 kB (250 kB) | 0.50 s (0.39 s) | 0.55 s (0.82 s) | 344 ms (34 ms) |
| 50 more strokes each | 187 kB (474 kB) | 0.39 s (0.35 s) | 0.35 s (0.68 s) | 172 ms (28 ms) |
| 100 more strokes each | 331 kB (742 kB) | 0.52 s (0.43 s) | 0.35 s (0.79 s) | 197 ms (33 ms) |

None of those takes over 35 MB. The slowest shots found are fine stripes or checks that move over most of the
frame. They take about twice as long to pack as their frames do to encode, and `python3 slow/check_pack_speed.py ./fcb`
checks that. One frame of half-moving speckle or dither can take as long as 25 apart.

Memory follows the number of runs and the length of the borders, and not the area. 8K of noise takes 280
MB to encode. Noise in full color is the slowest case: it grows by 5 to 10%, and 4K of it takes over 20 s
and about 500 MB each way. A single row or column of noise takes 75 to 100 bytes for each pixel.

A file of a few bytes can describe a picture two billion pixels on a side, and one of 100 kB billions of
labels or runs. With the limit raised, decoding those can run out of memory. Labels are numbered in 32
bits, as are the runs that a strip's borders enclose, and a file with more of either is refused.

## Choosing a limit
The most that any file, valid or forged, has been made to take is **115 bytes for each pixel**, plus 30 MB
and the file's own length. So for N, divide the memory that you can spare by 115: 4 GB allows about
34,000,000 pixels, and the default calls for 16 GB. This is measured, and not proved. A shot also
keeps the frame before, so allow **130 bytes for each pixel** of one frame, and 100 bytes a frame for their list.
Comparing numbers takes up to 1.5 times the length of two names, which only matters if they were forged.

The costliest files known are checkerboards in 16-bit color, whose palettes list a label for every pixel.
The worst is two rows high, with just over a power of two of pixels. A forgery that's only noticed at its
last byte takes as much as the valid file.

| Checkerboard | Stored as | File | Memory | For each pixel | Decode |
|-|-|-:|-:|-:|-:|
| 4,194,306 × 2 | borders | 1.4 MB | 0.96 GB | 115 B | 3 s |
| 33,554,434 × 2 | borders | 12 MB | 7.6 GB | 113 B | 28 s |
| 65 × 1,032,446 | borders | 2.2 kB | 5.9 GB | 88 B | 11 s |
| 67,108,864 × 2, the default limit | borders | 23 MB | 14.1 GB | 105 B | 53 s |
| 16,384 × 8,192, the same | borders | 33 kB | 9.3 GB | 69 B | 19 s |
| 134,217,728 × 1, the same | row runs | 4.8 kB | 5.1 GB | 38 B | 7 s |

More address space is reserved than is used. If that's what you limit, as `ulimit -v` does, allow 210 bytes
for each pixel, plus 1 GB and twice the file's length. That wasn't measured for shots.
To measure the memory again:

    stet build slow/costly.stet -o tmp/costly
    python3 slow/check_memory.py ./fcb tmp/costly

## How it works
| In src/ | |
|-|-|
| container | The file's layout, and the choice of method |
| shot, packing, folders | A shot's layout and names, the choice for each frame, and its folder |
| frame_order | Comparing names, with their digits read as numbers |
| patches, spans | Cutting and laying a patch, from two pictures' runs |
| netpbm, scanning, matte | Reading a picture a strip at a time, into runs and cracks, and painting it |
| borders, row_runs | The two methods |
| cracks, courses, walk | The cracks between pixels, and the order in which they're followed |
| walker, forecast, recording, pipeline | The encoder's walk, in stages that run on different cores |
| tracing | The decoder's walk |
| turns, trail, curve | Predicting a turn from the last ones, and from a curve fitted to them |
| pieces, regions, naming, weights, palette | Joining runs into regions, and coding their labels |
| arithmetic, adaptive, mixing | The coder, and the chances that it learns |
| reader, specs/ | For the proofs: what a file says, and the lemmas |
| round_trips, forgeries | The claims that things come back, and that no file crashes the decoder |
| plain/ | For the tests: the same format, coded in the plainest way |

## What's proved
**That a whole picture or shot comes back is only tested.** No proof says that borders, the method that suits
most drawings, give their picture back, or that patches do. Nor does one say that a command saves the very
bytes that it coded or decoded. The rules below are what's proved. They suppose that memory doesn't run
out, and that Stet's library does what it says. `stet doc FILE --code` prints a source file without its proofs.

**Row runs come back, and so do the parts that both methods share.**
- A file of row runs is accepted, and gives back every run's length and exact label, for any valid picture
  within the limit. Finding the runs in the pixels, and painting them again, are only tested.
- Any bits, numbers and regions' names come back from the coder, however badly they were predicted.
- A picture's file gives back its method, its size and its coded data, and its checksum is accepted.

**No file can crash the decoder, except by using up its memory.** That covers both methods and shots,
from the checksum to the last painted byte.
- The one exception, in src/counts.stet, is a count that would need terabytes of memory or years of work to
  overflow. Nothing is proved about how long decoding takes, or about reading and saving the files.
- A picture's file whose checksum is wrong is refused. For a shot, that's only tested.
- No file gives a region a name that was ruled out for it. That its neighbors are the ones ruled out is
  only tested.

**No picture whose header is over the limit is decoded.** That covers a shot's frames and patches too.
- That a decoded picture has just the pixels that its header declares is only tested.
- A picture's file is refused for its size exactly when its signature, checksum and header are accepted,
  and its width times height is over the limit. Judging those takes no memory beyond the file's own. For a
  shot, both are only tested.
- The default, the reading of N, and the refusal's speed, words and exit code are only tested.

**The smaller method is chosen for a picture,** and borders win a tie.
- Borders are only given up early if the finished row runs are already smaller, or if a strip of 64 rows has
  over two billion runs. That the cores hand each other their work intact is only tested.
- A picture's file is made from the method that was chosen. What a shot stores for a frame is only tested.
  A drawing that's best as row runs always has its patch as row runs, even if borders would be smaller.

**The output is only written once the input has been accepted,** and nothing else changes a file.
- Encoding, decoding, packing and unpacking only succeed if the save did.
- `unpack` is the exception: it decodes the frames while it fills a hidden folder. That a bad frame leaves no
  folder is only tested.
- Which inputs are refused, and noticing that the output is the input, are only tested.

**No save begins over a file that was just seen to be of the other kind.** For `encode` and `pack`, that's one
that begins with `P5` or `P6`, and for `decode`, with `FCB` or `FCS`.
- That the right file's first bytes are read, and that other files are still replaced, are only tested.
- So is the second look, once the new file has been written. A file that arrives after that, during the final
  sync, is replaced.

**`pack` checks every frame after reading it,** and only takes one that's still the file that it listed, with
the same size and time.
- That the list has every frame, and is of one moment, is only tested.

**A shot's names are safe, however it was forged.**
- In a shot that's accepted, no two frames have the same name, and no name is empty, begins with a dot, or
  has a slash or a zero byte. `unpack` names a frame's file with exactly those bytes.
- Some disks take `a.pgm` and `A.pgm` for one name. There it's left to Stet's library to refuse the second,
  and that wasn't tried.

**A frame's own name always finds it in the shot's list,** even beside one that differs only in leading zeros.
- Any other name finds a frame exactly when that one alone matches it.
- That numbers are matched rightly, and that `decode --frame` then gives that frame's picture, are only tested.

**A frame adds at most its name and 16 bytes to a shot, plus its own file's size unless it's held.**
- That's for names of under 256 MB.
- That a frame is held whenever it has the pixels of the one before, and that `pack` codes a whole drawing
  just as `encode` does, are only tested.

## What's only tested
- Every pixel comes back, by either method: on generated pictures, on every 3 × 3 one of two labels, at
  8K, and at 2 × 40,000,000 and 70,000,000 × 2. Some of the generated ones are large enough to be read,
  coded and divided on several cores.
- Every frame of a shot comes back under its name, alone or with the rest: in generated shots, in large ones
  of each kind of pixel, and in one of 500 frames. A still set's shot takes under a third of its files' size,
  and under half with the finely drawn characters above.
- Names compare as in a plain version of the rule, and `pack` follows that order, so padding a shot's numbers
  changes neither its order nor its held frames. A shot that was saved in the old order still opens.
- A shot with a changed bit or a missing end is refused. The times and the memory of shots are only measured.
- Each crack is stored once, and each region is named once, with its earlier neighbors ruled out. The
  cracks and regions are compared with plain versions that work a pixel at a time.
- The program writes the very same files as the version in plain/. A file, a pipe, a single core and any
  order of the encoder's jobs all give the same bytes.
- The whole encoder picks the smaller method, even at a tie over several strips, and large drawings stay
  near the sizes above.
- A file with a changed bit or a missing end is refused. A forged one, with a right checksum, is refused
  or gives a whole picture, as it does in plain/. Those include files of many strips, and borders that
  aren't any picture's.
- The limits on labels and runs. No picture that large was tried, so the encoder's are tested with
  smaller limits.
- The encoder doesn't crash. Its indexes and sums are checked at run time.
- A picture file that's rewritten while it's read is refused or saved whole, if its time shows the write.
- If its folder, frames or links change at any point, `pack` saves one moment's frames or refuses.
- A kill, a power cut or a failing disk leaves the old output or the new one, and no folder or all of it.
- Files that were saved in version 1 of the format still decode.

For more of the large pictures and forgeries, run test/generated_pictures.py or test/forged_pictures.py in an empty folder,
with `PROGRAM` naming the built program and `SEEDS=1000:2000`.
