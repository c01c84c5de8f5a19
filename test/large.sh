#!/bin/sh
# Rescues and restores a file that needs three levels of index, and then a volume with thousands of
# folders.
set -eu

readings() { seq 32000000; }  # 277 MB

# Flips a bit in the last byte of a block.
flip_bit() {
  at=$(($1 * 4096 + 4095))
  byte=$(od -An -tu1 -j "$at" -N 1 v)
  printf "\\$(printf %o $((byte ^ 1)))" | dd of=v bs=1 seek="$at" conv=notrunc 2> /dev/null
}

# Since no block is reused, putting back the old ring undoes a restore.
save_ring() { dd if=v of=ring bs=4096 count=16 2> /dev/null; }
undo_restore() { dd if=ring of=v conv=notrunc 2> /dev/null; }

"$PROGRAM" create v
echo first | "$PROGRAM" put v alarms
lost_block=$(($(wc -c < v) / 4096))
echo second | "$PROGRAM" put v alarms
first_leaf=$(($(wc -c < v) / 4096))
readings | "$PROGRAM" put v flow/readings
top_index=$(($(wc -c < v) / 4096 - 3))
dd if=/dev/zero of=v bs=4096 seek="$lost_block" count=1 conv=notrunc 2> /dev/null

before=$(cksum < v)
"$PROGRAM" preview v > out
grep -qx '1 salvaged, 1 lost, 0 unreadable.' out
[ "$(cksum < v)" = "$before" ]

# One wrong bit loses the file, whether it's in a leaf, at the edge of a job or in any index. The
# leaves are followed by the lowest indexes, then the two above those, and then the top one.
size=$(readings | wc -c)
last_leaf=$((first_leaf + (size - 1) / 4096))
for block in $first_leaf 4095 4096 65535 65536 $((first_leaf + 65535)) $((first_leaf + 65536)) \
  $last_leaf $((last_leaf + 1)) $((top_index - 3)) $((top_index - 2)) $((top_index - 1)) $top_index
do
  flip_bit "$block"
  "$PROGRAM" preview v > out
  grep -qx '  lost        flow/readings  (damaged in generation 4)' out
  if "$PROGRAM" get v flow/readings > /dev/null 2> err; then exit 1; fi
  grep -qx "rewind: the volume is damaged: block $block doesn't match its checksum" err
  if echo reading | "$PROGRAM" put v flow/readings 2> put_err; then exit 1; fi
  cmp err put_err
  flip_bit "$block"
done

"$PROGRAM" rescue v intact > out
readings | cmp - intact/whole/flow/readings

# Without one leaf and the second of the lowest indexes, a rescue has all the rest of the file.
for block in $((first_leaf + 65536)) $((last_leaf + 2)); do flip_bit "$block"; done
"$PROGRAM" rescue v damaged > out
cmp out damaged/report.txt
ranges='1048576-2097151, 268435456-268439551'
grep -qx "  partial     flow/readings  (from generation 4; missing bytes $ranges)" out
dd if=/dev/zero of=intact/whole/flow/readings bs=4096 seek=256 count=256 conv=notrunc 2> /dev/null
dd if=/dev/zero of=intact/whole/flow/readings bs=4096 seek=65536 count=1 conv=notrunc 2> /dev/null
cmp intact/whole/flow/readings damaged/partial/flow/readings
for block in $((first_leaf + 65536)) $((last_leaf + 2)); do flip_bit "$block"; done
[ "$(cksum < v)" = "$before" ]
rm -r intact damaged

save_ring
"$PROGRAM" restore --in-place v > out
[ "$("$PROGRAM" get v alarms)" = first ]
[ "$("$PROGRAM" get v flow/readings | cksum)" = "$(readings | cksum)" ]
undo_restore

"$PROGRAM" restore v > out
[ "$("$PROGRAM" get v alarms)" = first ]
[ "$("$PROGRAM" get v recovered-5/generation-4/flow/readings | cksum)" = "$(readings | cksum)" ]
rm v

"$PROGRAM" simulate v --stations 12000 --hours 8 --lying-hours 6 --loss 1 > out
"$PROGRAM" rescue v stations > out
[ "$(grep -c -e '^  whole ' -e '^  partial ' out)" = 12000 ]
[ "$(ls stations/whole | wc -l)" = 12000 ]
[ "$(ls stations/partial | wc -l)" = "$(grep -c '^  partial ' out)" ]

# A rescue's whole copy of a station's log is the version that an in-place restore should leave.
save_ring
report_block=$(($(wc -c < v) / 4096))
"$PROGRAM" restore --in-place v > out
placed=$(sed -n 's/^Restored .*, with \([0-9]*\),\([0-9]*\) files put in place.*/\1\2/p' out)
[ "$placed" = "$(grep -c '^  salvaged ' out)" ]
grep ' station-.*csv ' out > first_lines
"$PROGRAM" rescue v restored > out
[ "$(ls restored/whole/recovered-10/generation-3 | wc -l)" = "$placed" ]
diff -r -x recovered-10 stations/whole restored/whole

# If the disk loses that restore's report, each station's line is as it was.
dd if=/dev/zero of=v bs=4096 seek="$report_block" count=1 conv=notrunc 2> /dev/null
"$PROGRAM" preview v | grep ' station-.*csv ' | cmp - first_lines
undo_restore

"$PROGRAM" restore v > out
salvaged=$(grep -c '^  salvaged ' out)
lost=$(grep -c '^  lost ' out)
[ $((salvaged + lost)) = 12000 ]
grep -qx "$salvaged salvaged, $lost lost, $(grep -c '^  unreadable ' out) unreadable." out
[ "$("$PROGRAM" list v | grep -c '/generation-')" = "$salvaged" ]
"$PROGRAM" preview v | grep -q 'nothing to rewind'
