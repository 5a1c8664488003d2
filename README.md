# fcb, the Flat Color Boundary Coder

A lossless compressor for animation mattes, in which each pixel holds the number of a character or a
prop. It follows each border between regions once, arithmetic-codes its turns, and then names each
region, ruling out its neighbors' numbers. A picture is stored as row runs when that's smaller.

    stet build -o fcb
    python3 test/scene.py 3840 2160 1 > frame.pgm    # draws a sample matte
    ./fcb encode frame.pgm frame.fcb
    ./fcb decode frame.fcb - | cmp - frame.pgm

Pictures are binary PGM or PPM files, with 8 or 16 bits to a sample. In a PPM, each color is a label.
Name a file `-` for standard input or output. An output file is replaced whole or not at all. The exit
code is 1 for a bad picture or a damaged file, 2 for a wrong command or input that can't be read, and
3 for output that can't be written.

## Sizes and times
No studio's mattes were at hand, so all of these pictures are drawn by scripts. Times are for four
cores. Set `STET_CORES=1` to use one, which gives the same bytes.

The first frames are from test/scene.py, which the predictions were also tuned on. The output is
thrown away.

| Picture | PGM | xz -9e | fcb | Encode | Decode |
|-|-:|-:|-:|-:|-:|
| 1920 × 1080 frame | 2.1 MB | 13,832 B | 2,036 B | 8 ms | 7 ms |
| 3840 × 2160 frame | 8.3 MB | 28,572 B | 2,793 B | 10 ms | 12 ms |
| 7680 × 4320 frame | 33 MB | 70,916 B | 4,843 B | 17 ms | 24 ms |
| 1920 × 1080 noise, 256 labels | 2.1 MB | 2.1 MB | 2.1 MB | 1 s | 0.4 s |

The speed was tuned on a shot of 48 busier frames, with each output saved and synced. It takes 2.7 s
to encode and 3.4 s to decode, or 6.3 s and 3.7 s on one core. Decoding gains little from more cores,
since each turn of a border has to be decoded before the next can be predicted.

    python3 slow/shot.py shot
    python3 slow/time_shot.py shot out ./fcb

| Frame | Picture | fcb | Encode | Decode |
|-|-:|-:|-:|-:|
| 4K inked drawing | 8.3 MB | 8.6 kB | 17 ms, 9 MB | 33 ms, 6 MB |
| 8K inked drawing | 33 MB | 13 kB | 32 ms, 13 MB | 62 ms, 10 MB |
| 4K drawing in color | 25 MB | 8.1 kB | 20 ms, 9 MB | 47 ms, 6 MB |
| 4K of 16-bit object numbers | 17 MB | 84 kB | 53 ms, 18 MB | 89 ms, 10 MB |
| 8K of 16-bit object numbers | 66 MB | 94 kB | 87 ms, 25 MB | 157 ms, 17 MB |
| 4K dissolve | 8.3 MB | 1.3 MB | 570 ms, 41 MB | 280 ms, 12 MB |

Memory follows the number of runs and the length of the borders, and not the area. 8K of noise takes
280 MB to encode. Noise in full color is the worst case: it grows by 5 to 10%, and 4K of it takes
over 20 s and about 500 MB each way. A file of a few bytes can describe a picture two billion pixels
on a side, and decoding that can run out of memory. Labels, and the runs in a strip of 64 rows, are
numbered in 32 bits, and a file that claims more of either is refused.

## How it works
| In src/ | |
|-|-|
| container | The file's layout, and the choice of method |
| netpbm, scanning, matte | Reading a picture a strip at a time, into runs and cracks, and painting it |
| borders, row_runs | The two methods |
| cracks, courses, walk | The cracks between pixels, and the order in which they're followed |
| walker, forecast, recording, pipeline | The encoder's walk, in stages that run on different cores |
| tracing | The decoder's walk |
| turns, trail, curve | Predicting a turn from the last ones, and from a curve fitted to them |
| pieces, regions, naming, palette | Joining runs into regions, and coding their labels |
| arithmetic, adaptive, mixing | The coder, and the chances that it learns |
| plain/ | For the tests: the same format, coded in the plainest way |

## What's proved
- No picture comes from a file whose checksum is wrong.
- Checking the checksum and reading the header can't panic, whatever the file holds.
- The arithmetic coder's split leaves room for both values of a bit. That its interval has two numbers
  to split is checked on every call.
- A count, a gap or a length that's read from a file is below the limit that it was read with.
- Row runs that exceed the size they were allowed are never returned.

## What's only tested
- Every pixel comes back: on generated pictures, on every 3 × 3 one of two labels, and at 8K.
- Each crack is stored once, and each region is named once, with its earlier neighbors ruled out. The
  cracks and regions are compared with plain versions that work a pixel at a time.
- The program writes the very same files as the version in plain/, and accepts the same forged ones.
  A file, a pipe and a single core all give the same bytes.
- Row runs are chosen exactly when they're smaller, and large drawings stay near the sizes above.
- A file with a changed bit or a missing end is refused. A forged one, with a right checksum, is
  refused or gives a whole picture. Its indexes and sums are checked at run time.
- A kill, a power cut or a failing disk leaves the old output or the new one.
- Files that were saved in version 1 of the format still decode.
