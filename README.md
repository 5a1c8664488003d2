# fcb, the Flat Color Boundary Coder

A lossless compressor for animation mattes, in which each pixel holds the number of a character or a
prop. It follows each border between regions once, arithmetic-codes its turns, and then names each
region, ruling out its neighbors' numbers. A picture is stored as row runs when that's smaller.

    stet build -o fcb
    python3 test/scene.py 3840 2160 1 > frame.pgm    # draws a sample matte
    ./fcb encode frame.pgm frame.fcb
    ./fcb decode frame.fcb - | cmp - frame.pgm

Pictures are binary PGM or PPM files, with 8 or 16 bits to a sample. In a PPM, each color is a label.
Name a file `-` for standard input or output. An output file is replaced whole or not at all. The exit
code is 1 for a bad picture or a damaged file, 2 for a wrong command or input that can't be read, and
3 for output that can't be written.

## Sizes and times
The frames are drawn by test/scene.py, which the predictions were also tuned on. No studio's mattes
were at hand. Times are for one core, with the output thrown away.

| Picture | PGM | xz -9e | fcb | Encode | Decode |
|-|-:|-:|-:|-:|-:|
| 1920 × 1080 frame | 2.1 MB | 14,980 B | 2,243 B | 7 ms | 6 ms |
| 3840 × 2160 frame | 8.3 MB | 28,572 B | 2,793 B | 12 ms | 9 ms |
| 7680 × 4320 frame | 33 MB | 70,916 B | 4,843 B | 32 ms | 23 ms |
| 1920 × 1080 noise, 256 labels | 2.1 MB | 2.1 MB | 2.1 MB | 1 s | 0.4 s |

Memory follows the number of runs and the length of the borders, and not the area. The 8K frame takes
about 15 MB, but 8K of noise takes over 2 GB to encode. Noise in full color is the worst case: it
grows by 5 to 10%, and 4K of it takes most of a minute. A file of a few bytes can describe a picture
two billion pixels on a side, and decoding that can run out of memory.

## How it works
| In src/ | |
|-|-|
| container | The file's layout, and the choice of method |
| matte, netpbm | A picture as runs, read and painted a row at a time |
| borders, row_runs | The two methods |
| cracks, tracing | The cracks between pixels, and the walk along them |
| turns, trail, curve | Predicting a turn from the last ones, and from a curve fitted to them |
| regions, naming, palette | Joining runs into regions, and coding their labels |
| arithmetic, adaptive, mixing | The coder, and the chances that it learns |

## What's proved
- No picture comes from a file whose checksum is wrong.
- Checking the checksum and reading the header can't panic, whatever the file holds.
- The arithmetic coder's split leaves room for both values of a bit. That its interval has two numbers
  to split is checked on every call.
- A count, a gap or a length that's read from a file is below the limit that it was read with.
- Row runs that exceed the size they were allowed are never returned.

## What's only tested
- Every pixel comes back: on generated pictures, on every 3 × 3 one of two labels, and at 8K.
- Each crack is stored once, and each region is named once, with its earlier neighbors ruled out. The
  cracks and regions are compared with plain versions that work a pixel at a time.
- Row runs are chosen exactly when they're smaller, and large drawings stay near the sizes above.
- A file with a changed bit or a missing end is refused. A forged one, with a right checksum, is
  refused or gives a whole picture. Its indexes and sums are checked at run time.
- A kill, a power cut or a failing disk leaves the old output or the new one.
- Files that were saved in version 1 of the format still decode.
