#!/bin/sh
# Plans renames from large logs with the built program, $PROGRAM. It runs in an empty folder.
set -eu

cat > old.clips <<'END'
name R{reel}C{clip}.mov
field reel number 1
field clip number 6
END

cat > new.clips <<'END'
name S{scene}-{clip}.mov
field scene number 1+
field clip number 1+
END

# Prints the format for each of 100,000 clips, with the clip's number for each %d.
for_each_clip() {
  awk -v format="$1\n" 'BEGIN { for (n = 0; n < 100000; n++) printf format, n, n, n, n }'
}

for_each_clip 'R1C%06d.mov' > clips

# Each clip has a row of its own, and the rows are in another order.
{ echo reel,clip,scene; for_each_clip '1,%d,%07d' | sort -r; } > own.csv
"$PROGRAM" plan old.clips new.clips clips --log own.csv > plan
for_each_clip 'rename\tR1C%06d.mov\tS%d-%d.mov\tloses reel=1\tscene=%d' | cmp - plan

# Every clip has every row, so comparing its rows afresh for each clip would take far too long.
{ echo reel,scene,notes; for_each_clip '1,7,note %d'; } > shared.csv
"$PROGRAM" plan old.clips new.clips clips --log shared.csv > plan
for_each_clip 'rename\tR1C%06d.mov\tS7-%d.mov\tloses reel=1\tscene=7' | cmp - plan
