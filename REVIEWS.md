# Reviews

## 2027-01-07, at 9754349 (after `--decimals`)

**No bug found.**

### What was tried, on the built tool
- The 23 given cases, and 3,000 random sheets (18,172 cores) against a separate model of the sun,
  the report, the mean and the lab's list, with 0, 1 and 2 decimals. They had the poles, every kind
  of offset, dates from 1900 to 2099, gaps, `use:`, and azimuths near north. All agreed, and the sun
  was within 0.011 degrees of sky.
- Odd numbers, times, offsets, names, line ends and values of `--decimals`. A sheet given twice,
  through a link or a pipe, or cut short. A path that isn't UTF-8, and the list piped back in.
- Editing with real vim, and with editors that fail, remove their file or don't save UTF-8. Eight
  edits at once, five signals, a sheet changed or removed meanwhile, links, and a save with no room.
- 1,000,000 cores take under 3 s and about 700 MB, as a report, a list or a list of mistakes. 20,000
  sheets take 0.2 s.

### For the owner to decide
Each of these was seen, and could hurt a user. The likeliest come first.

1. **An editor that doesn't wait leaves the edit behind, with no message.** That's how `code` or
   `gvim` behave without their option to wait. With a script that returns at once and saves a second
   later, the tool reported on the old sheet. What was saved went to a `tmp-*-draft.txt` in the
   temporary folder, which nothing mentions. README.md doesn't say that the editor has to wait.
2. **A new sheet is private to whoever made it.** With `umask 002`, in a folder shared with a group,
   `orient new.txt` creates it as `-rw-------`, so colleagues couldn't read it. A sheet that already
   exists keeps its mode. Neither README.md nor NOTES.md says so.
3. **`orient site.txt > report.txt` sends the editor's screen to the file too.** With vim, the
   terminal shows only vim's warning, and report.txt starts with vim's screen. The edit is saved.
   Redirecting a second run with `--no-edit` avoids it.
4. **A few characters that may not show still make a name a new one.** Add
   `RA04-1 2026-07-14 9:42 123.5 31` to examples/rainier.txt, with a control character (such as
   U+0001 or U+007F) or a blank Braille cell (U+2800) after the name. The core counts twice, and the
   mean goes from 14.85 to 14.79. The report marks a control character, but not U+2800, and the
   lab's list marks neither. NOTES.md refuses repeats "with characters that don't show". It isn't
   counted as a bug, since vim shows control characters, and U+2800 is unlikely in a sheet.
5. **Another program's write can be lost in the instant of the save,** as README.md says. A line
   that was appended within 8 ms of the editor's closing was lost in 19 of 1,500 runs, with no
   message.
6. **An editor that saves UTF-16 with no byte-order mark replaces the sheet,** as README.md says.
   If its text was emptied to one line break, the readings are gone, and no copy is kept. The owner
   has already limited rules 6 and 8 to UTF-8.
7. **A name such as `+1+1`, `@SUM(A1)` or `1E3` goes into the lab's list as it is,** as NOTES.md
   says. A spreadsheet may take it for a formula or a number.

Two smaller things: a mean that's exactly halfway depends on the order of the cores (implied
declinations of 14.61, 14.62, 15.61 and 15.62 give 15.11 or 15.12), and saving a sheet that has a
second hard link leaves the other name with the old readings.

### What's called proved
These slips were put into a scratch copy all at once, and every claim was still proved. None is in
the program.

- Refusing a good sheet before it's read, or before the editor opens.
- Exiting with 0 on a wrong command line.
- Cutting paths and names short in the lab's list.
- Printing the wrong tolerance under the report's table.
- Giving every kept edit the same file name, so that one would overwrite another.
