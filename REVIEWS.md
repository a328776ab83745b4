# Reviews

Each review describes the tool as it was then. A later ticket dealt with the first review's bug, and
with gaps 1, 2, 6, 11 and 12.

## 2027-01-08, at bef8e43

One small bug. Below, FROM is `{scene}_{take}.mxf` and TO is `S{scene}T{take}.mxf`, with both fields
`number 2`. Plans with a log go from examples/original.clips to examples/editorial.clips.

### Bug: a clip is renamed onto a listed folder, if `..` follows that folder

- **Input:** a list with the two lines `12_03.mxf` and `S12T03.mxf/../12_04.mxf`.
- **Right answer:** hold `12_03.mxf`, and exit with 1. The second line shows that `S12T03.mxf` is a
  folder. README.md holds a line "if the list shows a folder where its new name would go", and by
  rule 8 of NOTES.md a rename stays in its folder. It is held if that line is `S12T03.mxf/..`.
- **What it did:** planned `12_03.mxf` to `S12T03.mxf`, and exited with 0. `mv` then moved the clip
  to `S12T03.mxf/12_03.mxf`, with no warning. Such a list will be rare.

### For the owner to decide

Each of these was seen, and could hurt a user, though none breaks a stated rule. The worst are first.

1. **A key's heading that's nearly right gives a clip another clip's row.** With the headings
   `Camera,Reel,Clip,Scene,Take` and the one row `B,1,2,12,3`, `A001C002.mov` is rightly held. If the
   first heading is `Cam`, or ends in a no-break space, the clip becomes `HL-012-3A.mov` from camera
   B's row, with exit code 0. Nothing says which columns were ignored.
2. **A second row of headings is taken for data,** as where two logs were joined. Below the headings
   above, add `Camera,Reel,Clip,Take,Scene` and `A,1,3,4,12`. Scene 12, take 4 is then named
   `HL-004-12A.mov`. The only sign is `1 unmatched in the log`.
3. **If `--log` is given twice, the first log is dropped without a word.** examples/day.csv has
   `A001C002.mov` as scene 12, take 3. With a second log that says 99 and 9, it's renamed to
   `HL-099-9A.mov`, with exit code 0. Rows that disagree in one log would hold it.
4. **`find . -type f`, which README.md advises, hides links and empty folders.** With a link called
   `S12T03.mxf` beside `12_03.mxf`, carrying out the plan replaced the link. With an empty folder of
   a clip's new name, the clip went inside it.
5. **A listed folder is missed if it's reached another way.** In `day`, the lines `12_03.mxf` and
   `../day/S12T03.mxf/12_04.mxf` both get renames, and the first clip goes into that folder. An
   absolute path gets the same plan. README.md warns of absolute paths and links, but not of `..`.
6. **A folder with its own line is renamed, even if the list shows clips in it.** `./12_03.mxf` and
   `./12_03.mxf/12_04.mxf` both get renames, and the second `mv` fails. README.md warns of this.
7. **Some `rename` rows can't go straight to `mv`:** one whose line begins with `-`; one with a
   byte-order mark before its folder, where two lists were joined; and one whose folder has a line
   break, which is planned as if the folder began after the break.
8. **A comment after a `text` field can become part of it.** `field a text 1 A-C # X-Z` is accepted,
   and reads `#` and `Y`. In a name line or a code's row, such a comment is refused.

The two open questions in NOTES.md behave as it says.

### What else was tried

- The built tool agreed with a separate model that lists every name, on 9,622 generated conventions
  (175 of them ambiguous) and 3,357 plans, with folders, nested optional parts and logs. That covered
  `check`, `read`, `write`, new names, lost and gained fields, totals and exit codes.
- Byte-order marks, CR LF, bytes that aren't UTF-8, broken CSV, a log or a clip given twice, input
  through pipes and a link, a plan piped into `plan`, and full or closed output.
- Clashes in Greek, German, Japanese and Korean, and with ligatures. Turkish `IŞIK` and `Işık` don't
  clash, as Unicode's default rules on case have it.
- A log that's cut off inside its last cell gives the shortened value, which CSV can't reveal.
- Size: a million clips with folders and a million log rows took 11 s and 2 GB. Two tables of nearly
  10,000 codes, after a text field that overlaps them, took 10 s and 2.3 GB to check. One name listed
  a million times took 3 s, and a name of 5 MB under 1 s.

## 2027-01-08, a second review, at 840d539

Two small bugs, neither of which gives a wrong name. The first review's bug is still there. FROM, TO
and plans with a log are as above, unless others are named.

### Bug: a convention that lists thousands of characters takes minutes to load

- **Input:** `check` on this, where CHARS is the 2,136 characters from U+4E00 on, with spaces between
  them. That's as many as Japan's everyday kanji, which aren't a range and so would have to be listed.

      name {title}_{note}.mov
      field title text 1-255 _ CHARS
      field note text 1-255 CHARS

- **Right answer:** `ok` within seconds. With the same characters as one range, it takes 0.01 s, and
  with `1+` for both lengths, 0.02 s.
- **What it did:** said `ok` after 264 s. With lengths of `1-40`, `check` took 6 s, and reading one
  name took 4 s. With 200 characters and `1-255`, `check` took 3 s. Such a convention will be rare.

### Bug: help that can't be written exits with 101

- **Input:** `clipnames --help >/dev/full`, or the same with `plan --help`.
- **Right answer:** exit code 2, which README.md gives for lost output, and which `check` does give.
- **What it did:** said that it couldn't write its output, and exited with 101. It does no harm.

### More for the owner to decide

Each was seen, and none breaks a stated rule. They're numbered on from those above, worst first.

9. **Ditto marks in a hand-typed log give a clip another clip's take.** Take the headings
   `Camera,Reel,Clip,Notes,Scene,Take` and the rows `A,1,2,",12,3` and `A,1,3,",12,4`. As CSV that's
   one row with a quoted note. So `A001C002.mov`, which is take 3, becomes `HL-012-4A.mov`, with exit
   code 0 and nothing unmatched. If `A001C003.mov` is listed too, it's held as not in the log. A
   spreadsheet would have quoted the marks.
10. **A number that goes into a `text` field loses its zeros without a word.** With `date` as
    `number 6` in the old convention and `text 1+ 0-9` in the new, `010827_03.mov` becomes
    `10827-03.mov`, and "0 would lose information". NOTES.md says that a date should be `text`, but
    README.md doesn't.
11. **An invisible character that's pasted into a name line goes into every new name.** With a
    zero-width space before TO's `T`, the plan looks right and exits with 0. A no-break space at the
    line's end is kept too, and the only sign is `1 would change extension`.
12. **The note on a name that can't be read lists a whole code table.** From `{shot}.{frame}.exr`
    with 2,000 shot codes, each stray line such as `./scan/reel1.0000001.dpx` gets a note of 16 KB.
    So 300,000 of them took 39 s and 9.6 GB of memory, and printed 4.8 GB. For comparison, 100,000
    frames that could be read took 0.4 s and 65 MB.
13. **An ordinary log can't be used if the old convention's take is optional.** From
    examples/camera.clips, with a row each for takes 3 and 4, both `A007_S12T03.mov` and
    `A007_S12T04.mov` are held with `log lines 2 and 3 disagree`, though each fits just one row. With
    only take 3 logged, and only `A007_S12.mov` listed, that clip with no take is named as take 3.
14. **A half-finished plan looks like missing footage.** Once `A001C002.mov` has become
    `HL-012-3A-close.mov`, a second plan holds it as unreadable, and counts its row as
    `1 unmatched in the log`. README.md's "`keep` means that the name is already right" suggests
    otherwise.
15. **Reading heeds how an accent is encoded, though clashes don't.** A field of `A-Z a-z é` can't
    read `Café` spelled with `e` and U+0301, as a Mac's drive may list it. The clip is held, and its
    note quotes a bare accent.
16. **A Mac's hidden `._` files can be taken for clips.** From `{title}_{take}.mov` to
    `T{take}_{title}.mov`, where a title allows `.` and `_`, the file `._Dawn_03.mov` is renamed to
    `T03_._Dawn.mov`, which looks like footage.
17. **A byte-order mark before `./` or `/` hides a listed folder,** as where two lists were joined
    (see 5 and 7). With the line `./12_03.mxf`, and then the mark and `./S12T03.mxf/12_04.mxf`, the
    plan exits with 0, and `mv` moved the first clip into that folder. With `c/` for `./`, it's held.

### What else was tried

- Every Unicode character in a folder, and every one that a convention can allow in a new name and
  in a quoted lost value. Each came back intact, and only control characters held a clip.
- 16,653 pairs of new names that differ in one character's case or encoding. All clashed, apart from
  the Turkish `ı` and `I` that the first review saw.
- 3,000 generated logs with blank rows, line breaks in quoted cells, CR LF and rows with a cell too
  many. The takes were right, and so were the line numbers in notes and errors.
- 15,000 damaged descriptions, none of which made `check` crash.
- Arguments that are empty, aren't UTF-8 or look like options. A folder or closed input as the list,
  and a list from `find -print0`. Pipes that don't block, a list that pauses for 70 s, and a reader
  of the plan that waits for 40 s.
- Optional parts nested 5,000 deep, 30 optional fields of `1-255`, and a name with 400,000 combining
  marks. Each took under a second.
