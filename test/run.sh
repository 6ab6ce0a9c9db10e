#!/bin/sh
# Tests the output and exit codes of the built program, $PROGRAM. It runs in an empty folder.
set -eu

# Runs a command, saves what it prints in the files out and err, and checks its exit code.
expect_exit() {
  expected_code=$1
  shift
  code=0
  "$@" > out 2> err || code=$?
  if [ "$code" != "$expected_code" ]; then
    echo "$*: expected exit code $expected_code, but got $code: $(cat err)"
    exit 1
  fi
}

expect_text() {
  grep -qF -- "$2" "$1" || { echo "expected '$2' in $1, but got: $(cat "$1")"; exit 1; }
}

printf 'from_r,from_g,from_b,to_r,to_g,to_b\n9,8,7,9,8,7\n200,150,120,200,150,120\n' > same.csv
expect_exit 0 "$PROGRAM" same.csv new/folder
awk 'BEGIN {
  for (at = 0; at < 33 * 33 * 33; at++)
    printf "%.6f %.6f %.6f\n", at % 33 / 32, int(at / 33) % 33 / 32, int(at / 1089) / 32
}' > identity
tail -n +3 new/folder/match.cube | cmp - identity

# An input is recognized under another name.
ln same.csv match.cube
expect_exit 2 "$PROGRAM" same.csv .
expect_text err 'would be overwritten'

cp same.csv new/folder/suspects.csv
ln -s new/folder linked
expect_exit 2 "$PROGRAM" /dev/stdin linked < new/folder/suspects.csv
cmp same.csv new/folder/suspects.csv

# A photo may come through a pipe.
{ printf 'P6 100 100 255\n'; head -c 30000 identity; } > photo.ppm
cat photo.ppm | expect_exit 0 "$PROGRAM" same.csv piped --preview photo.ppm --preview /dev/stdin
cmp piped/preview-1.png piped/preview-2.png

# A photo that changes after its check is refused. The pipe is opened just after that check.
mkfifo pipe
cp photo.ppm changing.ppm
{ echo more >> changing.ppm; cat photo.ppm; } > pipe &
expect_exit 2 "$PROGRAM" same.csv changed --preview changing.ppm --preview pipe
wait
expect_text err 'changing.ppm'
[ ! -e changed/match.cube ] && [ ! -e changed/preview-1.png ] || exit 1

# A video that's given by mistake is refused without being read. This one takes no space.
dd if=/dev/null of=clip.mov bs=1048576 seek=8192 2> /dev/null
expect_exit 2 sh -c 'ulimit -t 1; exec "$PROGRAM" same.csv video --preview clip.mov'
expect_text err "isn't a binary PPM"
rm clip.mov

# No other output reaches the last table through a link.
for name in suspects.csv swatches.png preview-1.png; do
  mkdir "with-$name"
  echo old > "with-$name/match.cube"
  ln -s match.cube "with-$name/$name"
  expect_exit 3 "$PROGRAM" same.csv "with-$name" --preview photo.ppm
  expect_text "with-$name/match.cube" old
done

# An old preview counts even if it's a broken link, and a name that isn't UTF-8 does no harm.
mkdir used
ln -s nowhere used/preview-2.png
touch used/preview-3.png "used/$(printf 'preview-4\377.png')"
expect_exit 0 "$PROGRAM" same.csv used --preview photo.ppm
expect_text out "Warning: 2 previews in the folder weren't made by this run."

# write_places FIRST SECOND AT: pairs a pixel of each photo with itself. The first's is at 0 0.
write_places() {
  printf 'from_photo,from_at,to_photo,to_at,size\n%s,0 0,%s,0 0,1\n%s,%s,%s,%s,1\n' \
    "$1" "$1" "$2" "$3" "$2" "$3" > "$shoot/places.csv"
}

# A sampled photo may be anywhere, and is one photo under all its names.
shoot=$(printf 'shoot\377')
mkdir "$shoot"
cp photo.ppm "$shoot/copy.ppm"
ln photo.ppm "$shoot/hard.ppm"
ln -s ../photo.ppm "$shoot/soft.ppm"
for name in hard.ppm soft.ppm "$PWD/photo.ppm"; do
  write_places ../photo.ppm "$name" '1 0'
  expect_exit 0 "$PROGRAM" "$shoot/places.csv" sampled --sample
  write_places ../photo.ppm "$name" '0 0'
  expect_exit 2 "$PROGRAM" "$shoot/places.csv" sampled --sample
  expect_text err 'line 3'
done

write_places ../photo.ppm copy.ppm '0 0'
expect_exit 0 "$PROGRAM" "$shoot/places.csv" copied --sample

# A pipe is read once, though it's sampled under two names and previewed too.
write_places /dev/stdin /dev/fd/0 '1 0'
cat photo.ppm | expect_exit 0 "$PROGRAM" "$shoot/places.csv" once --sample --preview /dev/stdin
cmp once/measured.csv sampled/measured.csv
cmp once/preview-1.png piped/preview-1.png

# A run that can't print its summary fails, so it has to keep the last table.
mkdir unheard
echo old > unheard/match.cube
expect_exit 3 sh -c '"$PROGRAM" same.csv unheard >&-'
expect_text unheard/match.cube old

expect_exit 2 "$PROGRAM" missing.csv folder
expect_text err 'no such file or folder'

expect_exit 0 "$PROGRAM" --help
expect_text out usage
