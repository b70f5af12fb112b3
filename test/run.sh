#!/bin/sh
# Tests the output and exit codes of the built program, $PROGRAM. It runs in an empty folder.
set -eu

# Runs a command, saves what it prints in the files out and err, and checks its exit code.
expect_exit() {
  expected_code=$1
  shift
  code=0
  "$@" > out 2> err || code=$?
  if [ "$code" != "$expected_code" ]; then
    echo "$*: expected exit code $expected_code, but got $code: $(cat err)"
    exit 1
  fi
}

expect_text() {
  grep -qF -- "$2" "$1" || { echo "expected '$2' in $1, but got: $(cat "$1")"; exit 1; }
}

printf 'P6 2 1 255\naaa000' > a.ppm
printf 'P6 2 1 255\n~0~PPP' > b.ppm
printf 'P6 2 1 255\neeezzz' > c.ppm
expect_exit 0 "$PROGRAM" a.ppm b.ppm c.ppm --out clean.ppm --map map.ppm
expect_text out 'flagged 1 of 2 pixels'
printf 'P6\n# made by empty-square\n2 1\n255\naaaPPP' | cmp - clean.ppm
printf 'P6\n# made by empty-square\n2 1\n255\nUUU\377\0\0' | cmp - map.ppm

# An output that isn't wanted can be thrown away, but no other device can be one.
expect_exit 0 "$PROGRAM" a.ppm b.ppm c.ppm --out alone.ppm --map /dev/null
cmp alone.ppm clean.ppm
expect_exit 0 "$PROGRAM" a.ppm b.ppm c.ppm --out /dev/null --map alone.ppm
cmp alone.ppm map.ppm
expect_exit 1 "$PROGRAM" a.ppm --out clean.ppm --map /dev/zero

expect_exit 1 "$PROGRAM" missing.ppm --out clean.ppm --map map.ppm
expect_text err 'no such file or folder'

# A link to a frame is that frame.
ln -s a.ppm soft.ppm
ln a.ppm hard.ppm
cp b.ppm 1.ppm
for link in soft.ppm hard.ppm; do
  expect_exit 2 "$PROGRAM" a.ppm b.ppm --out "$link" --map map.ppm
  expect_text err 'both a frame and an output'
  expect_exit 2 "$PROGRAM" 1.ppm a.ppm --every 2 --out "$link" --map map.ppm
  expect_text err 'both a frame and an output'
  expect_exit 2 "$PROGRAM" b.ppm --out "$link" --map map.ppm
  expect_text err "\"$link\" would be replaced"
done
printf 'P6 2 1 255\naaa000' | cmp - a.ppm

# The map mustn't be lost in silence when the picture's name leads to it.
ln -s new-map.ppm dangling.ppm
expect_exit 2 "$PROGRAM" a.ppm --out dangling.ppm --map new-map.ppm
expect_text err 'the same file'

expect_exit 1 "$PROGRAM" . --out clean.ppm --map map.ppm
expect_text err 'folder'

# A pipe can't be read in strips, and mustn't make the program wait for a writer.
mkfifo pipe.ppm
expect_exit 1 "$PROGRAM" pipe.ppm --out clean.ppm --map map.ppm
expect_exit 1 "$PROGRAM" a.ppm --out pipe.ppm --map map.ppm

# A trial doesn't open the frames that it skips, but their names have to lead to something.
ln -s missing.ppm broken.ppm
for name in missing.ppm broken.ppm; do
  expect_exit 1 "$PROGRAM" "$name" a.ppm --every 2 --out clean.ppm --map map.ppm
  expect_text err "\"$name\": no such file or folder"
done
mkdir folder
expect_exit 0 "$PROGRAM" pipe.ppm folder a.ppm --every 3 --out clean.ppm --map map.ppm
printf 'P6\n# made by empty-square\n2 1\n255\naaa000' | cmp - clean.ppm

expect_exit 0 "$PROGRAM" --help
expect_text out usage
expect_text out '--every N'
