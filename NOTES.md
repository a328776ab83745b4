# Notes

## Open questions
None.

## Rules that must always hold
1. Reading a name that the tool wrote gives back exactly the fields that I wrote it from. Writing
   the fields that I read from a name gives that same name, so they have one spelling.
2. A convention is refused if some name could be read in two ways, so that a field's end can't be
   determined.
3. A plan never gives two clips names that clash, whatever their folders are.
   - A clip is held if another has its new name, even one that's giving it up, or would get it too,
     even one that's held. So a plan is safe in any order, or half carried out, and two clips can't
     swap names.
   - Names clash if they differ only in case, in how accents are encoded, in invisible characters,
     in spaces at their start, or in dots and spaces at their end. These combine, and any kind of
     space counts. A dot anywhere else tells names apart, and names of nothing but dots and spaces
     all clash, with each other and with a listed `.` or `..`.
   - A name that's listed twice counts as two clips, since they may come from different cards. A
     line that ends in `/` has no name to clash.
4. A plan never invents a field: every value in a new name comes from that clip's old name or its
   own rows of the log, and contradicts neither.
5. A plan tells me every field that the old name would lose. With a log, it also lists just the
   fields of the new name that the old one lacked.
6. A printed row pairs a clip with its own new name, and says `keep` only if the two are the same.
7. A rename stays in its folder, and moves no folder. So `.` and `..` are never read, written or
   planned as a clip's name, and no `rename` row moves a folder that the list shows, or moves a clip
   into one. A clip's folder is printed as I listed it, before both names, unless it has a control
   character. Then its clips are held, with U+FFFD in their rows.
8. No `rename` row has a new name of more than 255 bytes, not counting its folder.
9. A clip is held only if it can't be read or written, if there's a log and its rows are missing,
   differ from each other or contradict its name, or by rule 3, 7 or 8.
10. A log's values are never read under headings that a later row of headings contradicts.
11. A new name has an invisible character only if a `text` field's value has it.

## Other rules

### Conventions
- Each declared field is in the name exactly once. The name, and each optional part, needs a field
  of its own.
- In a code table, each code has one meaning and each meaning one code. Neither can contain `#`, and
  a code can't contain `=`. A row that begins with `#` is a comment.
- A name is one file's name, so a convention can't allow `/` or control characters in it, or state a
  length above 255. A tab in a description counts as a space.
- Reading a name heeds case.
- A value is never cut, recased or otherwise changed to fit. `reel=007` is refused, because it would
  read back as `reel=7`.

### Plans
- A list is UTF-8. Its empty lines are skipped, and the others are taken as they are.
- A value that doesn't fit an optional part of the new name holds the clip.
- If a clip has a new name, its note gives the first of its faults: a clash with a clip, a name
  that's too long, a control character in its folder, a clash with a folder, or being a folder
  itself.
- A clash's note has the new name, and the other clip's whole line. Only a line that's repeated
  exactly is said to be listed more than once.
- Paths are compared part by part, as names are, once `.`, `..` and doubled slashes are worked out.
- A direction mark in a folder is printed as it is, though in a name or a note it becomes U+FFFD.
- A clip that keeps its name can still lose a field, if the new convention has that part of the name
  as fixed text. Lost fields are listed in the old name's order.
- Fixed text isn't information, so changing a fixed extension is counted, but isn't a loss. An
  extension that's a field is also carried or reported like any other field.
- If the new convention requires a field that the old one lacks, and there's no log, no plan is
  printed. With a log, a fault in it is reported ahead of a field that it lacks.

### Logs
- Only a cell of nothing but digits counts as a padded number. So `012A` stays `012A`.
- The spaces that a logged value loses are plain ones, and not tabs, line breaks or no-break spaces.
  In a quoted cell they go inside the quotes. Anything outside them isn't CSV.
- A row of empty cells is skipped however many it has, even above the headings.
- A logged value is only checked against its field if a new name uses it. A row with an empty key,
  or a key that no name could have, belongs to no clip.
- A held clip's rows aren't unmatched, but a clip that can't be read has no rows. Repeated rows each
  count.
- The warning shows each ignored heading of the first row in its own case, without the spaces and
  invisible characters at its ends. One that has nothing else is empty. A control character can't
  break the warning's line, since it's shown as it would be in a lost value.
