#!/bin/sh
# Recovers a file that needs three levels of index, and then a volume with thousands of folders.
set -eu

readings() { seq 32000000; }  # 277 MB

"$PROGRAM" create v
echo first | "$PROGRAM" put v alarms
lost_block=$(($(wc -c < v) / 4096))
echo second | "$PROGRAM" put v alarms
readings | "$PROGRAM" put v flow/readings
dd if=/dev/zero of=v bs=4096 seek="$lost_block" count=1 conv=notrunc 2> /dev/null

before=$(cksum < v)
"$PROGRAM" preview v > out
grep -qx '1 salvaged, 1 lost, 0 unreadable.' out
[ "$(cksum < v)" = "$before" ]

"$PROGRAM" restore v > out
[ "$("$PROGRAM" get v alarms)" = first ]
[ "$("$PROGRAM" get v recovered-5/generation-4/flow/readings | cksum)" = "$(readings | cksum)" ]
rm v

"$PROGRAM" simulate v --stations 3000 --hours 8 --lying-hours 6 --loss 1 > out
"$PROGRAM" restore v > out
salvaged=$(grep -c '^  salvaged ' out)
lost=$(grep -c '^  lost ' out)
[ $((salvaged + lost)) = 3000 ]
[ "$("$PROGRAM" list v | grep -c '/generation-')" = "$salvaged" ]
"$PROGRAM" preview v | grep -q 'nothing to rewind'
