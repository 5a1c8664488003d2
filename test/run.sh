#!/bin/sh
# Tests the output and exit codes of the built program, $PROGRAM. It runs in an empty folder.
set -eu

# Runs a command, saves what it prints in the files out and err, and checks its exit code.
expect_exit() {
  expected_code=$1
  shift
  code=0
  "$@" > out 2> err || code=$?
  if [ "$code" != "$expected_code" ]; then
    echo "$*: expected exit code $expected_code, but got $code: $(cat err)"
    exit 1
  fi
}

expect_text() {
  grep -qF -- "$2" "$1" || { echo "expected '$2' in $1, but got: $(cat "$1")"; exit 1; }
}

printf 'P5\n5 4\n255\n......###..#o#..###.' > ring.pgm
expect_exit 0 "$PROGRAM" encode ring.pgm ring.fcb
expect_exit 0 "$PROGRAM" decode ring.fcb back.pgm
cmp ring.pgm back.pgm

cat ring.pgm | "$PROGRAM" encode - - | "$PROGRAM" decode - - | cmp ring.pgm -

head -c 12 ring.fcb > short.fcb
expect_exit 1 "$PROGRAM" decode short.fcb back.pgm
expect_text err 'damaged or cut short'
cmp ring.pgm back.pgm

# A blank picture of 1 x 2,147,483,647. The timeout stops a wrong decoder before it fills the machine.
printf 'FCB\1\1\1\1\377\377\377\377\7\1\377\377\227\326\247\305' > tall.fcb
expect_exit 1 timeout 5 "$PROGRAM" decode tall.fcb back.pgm
expect_text err '--max-pixels'
cmp ring.pgm back.pgm

blank() {
  printf 'P5\n%d %d\n255\n' "$1" "$2"
  head -c $(($1 * $2)) /dev/zero
}

# Exactly the default limit, and then one pixel more, which the encoder still takes.
blank 16384 8192 | "$PROGRAM" encode - full.fcb
[ "$("$PROGRAM" decode full.fcb - | cksum)" = "$(blank 16384 8192 | cksum)" ]
blank 87211 1539 | "$PROGRAM" encode - over.fcb
expect_exit 1 "$PROGRAM" decode over.fcb -
expect_text err '87211 x 1539 pixels, which is over the limit of 134217728'
[ "$("$PROGRAM" decode --max-pixels 134217729 over.fcb - | cksum)" = "$(blank 87211 1539 | cksum)" ]

expect_exit 2 "$PROGRAM" encode missing.pgm ring.fcb
expect_text err 'no such file or folder'

expect_exit 2 "$PROGRAM" encode - ring.pgm < ring.pgm
expect_text err 'the output would replace the input'
cmp ring.pgm back.pgm

expect_exit 0 "$PROGRAM" --help
expect_text out usage

# The built program's arithmetic has to be exactly that of the program that saved these.
golden=$(dirname "$0")/golden
"$PROGRAM" decode "$golden/drawing.fcb" - | cksum > sum
expect_text sum '2755964492 230415'
"$PROGRAM" decode "$golden/speckle.fcb" - | cksum > sum
expect_text sum '3986014239 3613'
"$PROGRAM" unpack "$golden/shot.fcb" shot
cat shot/m.000[0-5].pnm | cksum > sum
expect_text sum '699928621 31182'

# The same frames, numbered 7 to 12, as they were packed when names went by their bytes.
"$PROGRAM" unpack "$golden/byte_order.fcb" unpadded
cat unpadded/m.[7-9].pnm unpadded/m.1[0-2].pnm | cksum > sum
expect_text sum '699928621 31182'
for name in m.9.pnm m.0009.pnm; do
  "$PROGRAM" decode --frame "$name" "$golden/byte_order.fcb" - | cmp shot/m.0002.pnm -
done

# Their order doesn't change while they're padded, so neither do their shot's bytes.
"$PROGRAM" pack shot - | cmp "$golden/shot.fcb" -
