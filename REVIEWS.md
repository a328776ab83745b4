# Reviews

## 2027-01-08, at bef8e43

One small bug. Below, FROM is `{scene}_{take}.mxf` and TO is `S{scene}T{take}.mxf`, with both fields
`number 2`. Plans with a log go from examples/original.clips to examples/editorial.clips.

### Bug: a clip is renamed onto a listed folder, if `..` follows that folder

- **Input:** a list with the two lines `12_03.mxf` and `S12T03.mxf/../12_04.mxf`.
- **Right answer:** hold `12_03.mxf`, and exit with 1. The second line shows that `S12T03.mxf` is a
  folder. README.md holds a line "if the list shows a folder where its new name would go", and by
  rule 8 of NOTES.md a rename stays in its folder. It is held if that line is `S12T03.mxf/..`.
- **What it did:** planned `12_03.mxf` to `S12T03.mxf`, and exited with 0. `mv` then moved the clip
  to `S12T03.mxf/12_03.mxf`, with no warning. Such a list will be rare.

### For the owner to decide

Each of these was seen, and could hurt a user, though none breaks a stated rule. The worst are first.

1. **A key's heading that's nearly right gives a clip another clip's row.** With the headings
   `Camera,Reel,Clip,Scene,Take` and the one row `B,1,2,12,3`, `A001C002.mov` is rightly held. If the
   first heading is `Cam`, or ends in a no-break space, the clip becomes `HL-012-3A.mov` from camera
   B's row, with exit code 0. Nothing says which columns were ignored.
2. **A second row of headings is taken for data,** as where two logs were joined. Below the headings
   above, add `Camera,Reel,Clip,Take,Scene` and `A,1,3,4,12`. Scene 12, take 4 is then named
   `HL-004-12A.mov`. The only sign is `1 unmatched in the log`.
3. **If `--log` is given twice, the first log is dropped without a word.** examples/day.csv has
   `A001C002.mov` as scene 12, take 3. With a second log that says 99 and 9, it's renamed to
   `HL-099-9A.mov`, with exit code 0. Rows that disagree in one log would hold it.
4. **`find . -type f`, which README.md advises, hides links and empty folders.** With a link called
   `S12T03.mxf` beside `12_03.mxf`, carrying out the plan replaced the link. With an empty folder of
   a clip's new name, the clip went inside it.
5. **A listed folder is missed if it's reached another way.** In `day`, the lines `12_03.mxf` and
   `../day/S12T03.mxf/12_04.mxf` both get renames, and the first clip goes into that folder. An
   absolute path gets the same plan. README.md warns of absolute paths and links, but not of `..`.
6. **A folder with its own line is renamed, even if the list shows clips in it.** `./12_03.mxf` and
   `./12_03.mxf/12_04.mxf` both get renames, and the second `mv` fails. README.md warns of this.
7. **Some `rename` rows can't go straight to `mv`:** one whose line begins with `-`; one with a
   byte-order mark before its folder, where two lists were joined; and one whose folder has a line
   break, which is planned as if the folder began after the break.
8. **A comment after a `text` field can become part of it.** `field a text 1 A-C # X-Z` is accepted,
   and reads `#` and `Y`. In a name line or a code's row, such a comment is refused.

The two open questions in NOTES.md behave as it says.

### What else was tried

- The built tool agreed with a separate model that lists every name, on 9,622 generated conventions
  (175 of them ambiguous) and 3,357 plans, with folders, nested optional parts and logs. That covered
  `check`, `read`, `write`, new names, lost and gained fields, totals and exit codes.
- Byte-order marks, CR LF, bytes that aren't UTF-8, broken CSV, a log or a clip given twice, input
  through pipes and a link, a plan piped into `plan`, and full or closed output.
- Clashes in Greek, German, Japanese and Korean, and with ligatures. Turkish `IŞIK` and `Işık` don't
  clash, as Unicode's default rules on case have it.
- A log that's cut off inside its last cell gives the shortened value, which CSV can't reveal.
- Size: a million clips with folders and a million log rows took 11 s and 2 GB. Two tables of nearly
  10,000 codes, after a text field that overlaps them, took 10 s and 2.3 GB to check. One name listed
  a million times took 3 s, and a name of 5 MB under 1 s.
