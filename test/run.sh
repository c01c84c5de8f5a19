#!/bin/sh
# Tests the output and exit codes of the built program, $PROGRAM. It runs in an empty folder.
set -eu

# Runs a command, saves what it prints in the files out and err, and checks its exit code.
expect_exit() {
  expected_code=$1
  shift
  code=0
  "$@" > out 2> err || code=$?
  if [ "$code" != "$expected_code" ]; then
    echo "$*: expected exit code $expected_code, but got $code: $(cat err)"
    exit 1
  fi
}

expect_text() {
  grep -qF -- "$2" "$1" || { echo "expected '$2' in $1, but got: $(cat "$1")"; exit 1; }
}

seq 400000 > readings
expect_exit 0 "$PROGRAM" create v
expect_exit 0 "$PROGRAM" put v flow/readings < readings

# A reader holds no lock, so it can feed a writer of the same volume.
"$PROGRAM" get v flow/readings | "$PROGRAM" put v copy
expect_exit 0 "$PROGRAM" get v copy
cmp readings out

# Input that's the volume itself ends where the volume did. The limit stops a put that runs on.
cp v before
(ulimit -f 100000; expect_exit 0 "$PROGRAM" put v itself < v)
expect_exit 0 "$PROGRAM" get v itself
cmp before out

# A rescue gives a copy its name's own bytes, and can make paths that are too long to open at once.
latin=$(printf 'M\374ller')
echo 1 | "$PROGRAM" put v "$latin"
echo 2 | "$PROGRAM" put v "$(printf '%0255d/' $(seq 20))deep"
echo 3 | "$PROGRAM" put v "$(printf 'd/%.0s' $(seq 5000))deep"
expect_exit 0 timeout 60 "$PROGRAM" rescue v rescued
expect_text out '6 whole, 0 partial, 0 lost, 0 unreadable.'
cmp out rescued/report.txt
cmp readings rescued/whole/flow/readings
expect_text "rescued/whole/$latin" 1
rm -r rescued

# An in-place restore can replace a folder that's as deep as that with a file.
"$PROGRAM" create deep
path=$(printf 'd/%.0s' $(seq 5000))deep
echo old | "$PROGRAM" put deep "$path"
lost_block=$(($(wc -c < deep) / 4096))
echo lost | "$PROGRAM" put deep alarms
echo changed | "$PROGRAM" put deep "$path"
"$PROGRAM" remove deep "$path"
echo new | "$PROGRAM" put deep d
dd if=/dev/zero of=deep bs=4096 seek="$lost_block" count=1 conv=notrunc 2> /dev/null
expect_exit 0 timeout 60 "$PROGRAM" restore --in-place deep
expect_text out 'with 1 file put in place'
[ "$("$PROGRAM" get deep d)" = new ]
[ "$("$PROGRAM" get deep "recovered-7/generation-2/$path")" = old ]
[ "$("$PROGRAM" get deep "recovered-7/generation-4/$path")" = changed ]

# Appending to a damaged log changes nothing.
"$PROGRAM" simulate logger > out
cp logger before
log=station-3/2027-01-02.csv
{ "$PROGRAM" get logger $log 2> /dev/null || echo reading; } | expect_exit 1 "$PROGRAM" put logger $log
expect_text err 'the volume is damaged: block 545'
cmp before logger

ln -s nowhere link
expect_exit 2 "$PROGRAM" rescue v link
expect_text err exists

expect_exit 2 "$PROGRAM" list missing
expect_text err 'no such file or folder'

mkfifo pipe
expect_exit 2 timeout 10 "$PROGRAM" preview pipe
expect_exit 2 "$PROGRAM" restore /dev/null
expect_exit 2 "$PROGRAM" preview .
expect_text err "it's a folder"

expect_exit 0 "$PROGRAM" --help
expect_text out usage
