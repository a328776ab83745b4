#!/bin/sh
# Plans lists with folders with the built program, $PROGRAM. It runs in an empty folder.
set -eu

cat > old.clips <<'END'
name C{clip}.mov
field clip number 1+
END

cat > new.clips <<'END'
name HL-{clip}.mov
field clip number 1+
END

# A plan's two columns go straight to mv, no clip is lost or leaves its folder, and no folder moves.
mkdir -p 'day/card 1' day/card2/HL-3.mov day/C5.mov
touch day/C1.mov 'day/card 1/C2.mov' day/card2/C3.mov day/card2/HL-3.mov/C4.mov day/C5.mov/C6.mov
code=0
{ echo day/C5.mov; find day -type f; } | "$PROGRAM" plan old.clips new.clips > plan || code=$?
[ "$code" = 1 ]
grep '^rename' plan | cut -f2,3 | while IFS="$(printf '\t')" read -r old new; do
  mv "$old" "$new"
done
find day -type f | LC_ALL=C sort > after
printf '%s\n' day/C5.mov/HL-6.mov day/HL-1.mov 'day/card 1/HL-2.mov' day/card2/C3.mov \
  day/card2/HL-3.mov/HL-4.mov | cmp - after

# Prints the format for each of 100,000 numbers, with that number for each %d.
repeat() {
  awk -v format="$1" 'BEGIN { for (n = 0; n < 100000; n++) printf format, n, n, n, n }'
}

# Each clip has a folder of its own.
repeat './%d/C%d.mov\n' | "$PROGRAM" plan old.clips new.clips > plan
repeat 'rename\t./%d/C%d.mov\t./%d/HL-%d.mov\t\n' | cmp - plan

# A folder may be of any depth.
deep=$(repeat '%d/')
printf '%sC1.mov\n' "$deep" | "$PROGRAM" plan old.clips new.clips > plan
printf 'rename\t%sC1.mov\t%sHL-1.mov\t\n' "$deep" "$deep" | cmp - plan

# Each folder that's left by .. is remembered, without a copy of the deep path that leads to it.
winding=$deep$(repeat 'HL-%d.mov/../')
printf '%sC1.mov\n' "$winding" | "$PROGRAM" plan old.clips new.clips | cut -f1,4 > plan
printf 'hold\tHL-1.mov would clash with a folder of that name\n' | cmp - plan
