# Notes

## Open questions about the spec
- **Which picture files?** SPEC.md names none. The program reads and writes binary PGM and PPM, which
  hold exact numbers and which most picture tools can convert. In a PPM, a pixel's whole color is its
  label.
- **Does "lossless" cover more than the pixels?** It's taken to cover the labels, the size and the
  range of the samples. Comments and spacing in a picture's header aren't kept.
- **Should the decoder limit its memory?** A small file, forged or not, can describe a picture that needs
  more than the machine has. One of 19 bytes, for a blank picture of 1 × 2,147,483,647, fills 24 GB in
  a minute, and the system then kills the decoder. SPEC.md gives no largest size, so nothing is refused
  for that. If files come from strangers, there could be a limit on the area, with an option to raise it.
- **Does rule 7 allow these two cases?** If the disk fails in the very last sync, the exit code is 3, but
  the new output is already in place, whole. Exiting with 0 there would hide that it may not survive a
  power cut. And a run that's stopped while it saves, even by Ctrl-C, leaves a hidden `.NAME.….saving~`
  beside the output until that output is next saved. The program could catch Ctrl-C and remove it.

## Rules that must always hold
1. Every pixel gets its exact label back, including holes, single pixels and regions that touch only
   at a corner.
2. Each border is stored once.
3. Each region is named once, and no space is spent on a number that a neighbor already has.
4. A picture is stored as row runs whenever that is smaller.
5. A large, smooth drawing becomes a tiny file, and comes back quickly.
6. A damaged file is refused with a message. It never becomes a wrong picture or a crash.
7. A run that fails leaves my files as they were.

## Other rules
- Pixels that touch only at a corner aren't neighbors, so they may be separate regions with one label.
- A picture file with anything after its last row, such as a second picture, is refused, since that
  part would be lost. So is one with a sample above its header's maximum.
- A picture file that changes while it's read is refused, with exit code 2. A write that leaves its size
  and time alone, as one through a mapping can, may go unnoticed. The pixels are then saved as they were
  read.
- When both methods give the same size, the picture is stored as borders.
- A picture has from 1 to 2,147,483,647 pixels on each side, as in Netpbm's own tools.
- A picture with more than 4,294,967,295 labels is refused. One with more than 2,147,483,648 runs in a
  strip of 64 rows is always stored as row runs.
- The output may not be the same file as the input, even through a link or a redirected standard stream.
  One terminal or socket may be both.
