#!/bin/sh
# Plans renames with the built program, $PROGRAM. It runs in an empty folder.
set -eu

cat > old.clips <<'END'
name R{reel}C{clip}.mov
field reel number 3
field clip number 3
END

cat > new.clips <<'END'
name {clip}-{reel}.mov
field reel number 1+
field clip number 1+
END

# A whole production's clips go to the new convention, and come back with their old names.
awk 'BEGIN { for (n = 0; n < 200000; n++) printf "R%03dC%03d.mov\n", n / 1000, n % 1000 }' > clips
"$PROGRAM" plan old.clips new.clips clips > there
cut -f3 there | "$PROGRAM" plan new.clips old.clips > back
cut -f3 back | cmp - clips

# A plan that's cut short by a closed pipe doesn't exit as if it were whole.
{ "$PROGRAM" plan old.clips new.clips clips || echo $? > code; } | head -n 1 > /dev/null
[ "$(cat code)" = 141 ]

# A plan that can't be saved is an error of its own, even if it also holds a clip.
if [ -e /dev/full ]; then
  code=0
  echo notes.txt | "$PROGRAM" plan old.clips new.clips > /dev/full || code=$?
  [ "$code" = 2 ]
fi

# A large code table doesn't make the notes on stray lines large.
{
  printf 'name {shot}.{frame}.exr\nfield frame number 7\nfield shot codes\n'
  awk 'BEGIN { for (n = 0; n < 2000; n++) printf "  SH%04d = shot %d\n", n, n }'
} > shots.clips
awk 'BEGIN { for (n = 0; n < 30000; n++) printf "./scan/reel1.%07d.dpx\n", n }' > strays
"$PROGRAM" plan shots.clips shots.clips strays | cut -f4 | sed 's/ at .*//' > notes
codes='SH0000, SH0001, SH0002, SH0003, SH0004, SH0005, SH0006, SH0007, SH0008, SH0009'
sed "s/.*/expected shot (one of $codes and 1990 more)/" strays | cmp - notes
