# Reviews

## 2027-01-07, at 9754349 (after `--decimals`)

**No bug found.**

### What was tried, on the built tool
- The 23 given cases, and 3,000 random sheets (18,172 cores) against a separate model of the sun,
  the report, the mean and the lab's list, with 0, 1 and 2 decimals. They had the poles, every kind
  of offset, dates from 1900 to 2099, gaps, `use:`, and azimuths near north. All agreed, and the sun
  was within 0.011 degrees of sky.
- Odd numbers, times, offsets, names, line ends and values of `--decimals`. A sheet given twice,
  through a link or a pipe, or cut short. A path that isn't UTF-8, and the list piped back in.
- Editing with real vim, and with editors that fail, remove their file or don't save UTF-8. Eight
  edits at once, five signals, a sheet changed or removed meanwhile, links, and a save with no room.
- 1,000,000 cores take under 3 s and about 700 MB, as a report, a list or a list of mistakes. 20,000
  sheets take 0.2 s.

### For the owner to decide
Each of these was seen, and could hurt a user. The likeliest come first.

1. **An editor that doesn't wait leaves the edit behind, with no message.** That's how `code` or
   `gvim` behave without their option to wait. With a script that returns at once and saves a second
   later, the tool reported on the old sheet. What was saved went to a `tmp-*-draft.txt` in the
   temporary folder, which nothing mentions. README.md doesn't say that the editor has to wait.
2. **A new sheet is private to whoever made it.** With `umask 002`, in a folder shared with a group,
   `orient new.txt` creates it as `-rw-------`, so colleagues couldn't read it. A sheet that already
   exists keeps its mode. Neither README.md nor NOTES.md says so.
3. **`orient site.txt > report.txt` sends the editor's screen to the file too.** With vim, the
   terminal shows only vim's warning, and report.txt starts with vim's screen. The edit is saved.
   Redirecting a second run with `--no-edit` avoids it.
4. **A few characters that may not show still make a name a new one.** Add
   `RA04-1 2026-07-14 9:42 123.5 31` to examples/rainier.txt, with a control character (such as
   U+0001 or U+007F) or a blank Braille cell (U+2800) after the name. The core counts twice, and the
   mean goes from 14.85 to 14.79. The report marks a control character, but not U+2800, and the
   lab's list marks neither. NOTES.md refuses repeats "with characters that don't show". It isn't
   counted as a bug, since vim shows control characters, and U+2800 is unlikely in a sheet.
5. **Another program's write can be lost in the instant of the save,** as README.md says. A line
   that was appended within 8 ms of the editor's closing was lost in 19 of 1,500 runs, with no
   message.
6. **An editor that saves UTF-16 with no byte-order mark replaces the sheet,** as README.md says.
   If its text was emptied to one line break, the readings are gone, and no copy is kept. The owner
   has already limited rules 6 and 8 to UTF-8.
7. **A name such as `+1+1`, `@SUM(A1)` or `1E3` goes into the lab's list as it is,** as NOTES.md
   says. A spreadsheet may take it for a formula or a number.

Two smaller things: a mean that's exactly halfway depends on the order of the cores (implied
declinations of 14.61, 14.62, 15.61 and 15.62 give 15.11 or 15.12), and saving a sheet that has a
second hard link leaves the other name with the old readings.

### What's called proved
These slips were put into a scratch copy all at once, and every claim was still proved. None is in
the program.

- Refusing a good sheet before it's read, or before the editor opens.
- Exiting with 0 on a wrong command line.
- Cutting paths and names short in the lab's list.
- Printing the wrong tolerance under the report's table.
- Giving every kept edit the same file name, so that one would overwrite another.

## 2027-01-07, at 804a8b1 (a second look at the same code)

**No bug found.** The points above still stand, and aren't repeated here.

### What was tried, on the built tool
- Editing on a terminal, with vim and ed: Ctrl-Z and then `fg` or `bg`, Ctrl-C, Ctrl-\, `:cq`,
  writing to the sheet from inside the editor, a draft that's removed meanwhile, and closing the
  terminal. An editor that stays open for five minutes. Later runs leave earlier drafts alone.
- Fifty odd setups, which gave the same results from `stet build` and `stet release`: closed
  standard streams, odd values of TMPDIR and VISUAL, dangling and looping links, a folder or a
  device as the sheet, a file name of 255 bytes, and repeated or misspelled options.
- Editing keeps CR LF, byte-order marks, NUL and a missing last line break. An edit that's printed
  for lack of room can be read back as a sheet.
- A reader that stalls for 7 s still gets all of 50,000 rows or mistakes. Names of 2 MB, or with
  200,000 accents, take no noticeable time. Unusual paths come back whole from the lab's list.
- Each of the 36,000 declinations, built from a known answer. Cores exactly at the tolerance passed,
  those 0.01 beyond it didn't, and the mean that corrects a `local` azimuth was exact.

Not tried: a user who lacks permission to the sheet or its folder, since this review ran as root.

### For the owner to decide
Each of these was seen, and could hurt a user. The likeliest come first. The sheets have the
settings of examples/rainier.txt.

1. **After a closed terminal, the next run doesn't mention the work that was saved.** Add a line in
   vim, type `:w`, and close the terminal, as a dropped connection would. The sheet doesn't have the
   line, and `orient site.txt` opens the old text with no message. The line is only in a
   `tmp-*-draft.txt`, whose name doesn't say which sheet it's from, in a folder that many systems
   empty on a restart. NOTES.md says where to look, but README.md doesn't.
2. **The lab's list drops the sun's warning for a chosen or accepted core.**
   `A 2026-07-14 1:30 123.5 ? plunge:4 use:sun`, with 1:30 typed for 13:30, is listed as
   `307.76,4.00,sun,chosen` with exit code 0. The right azimuth is 132.71, and the report says that
   the sun was below the horizon. With a magnetic reading of 290.5 in place of the `?`, and no
   `use:`, it's listed as `checked`, and three such cores set the mean for the `local` ones. This
   follows README.md's table and NOTES.md, but someone who only runs `--lab` never sees the warning.
3. **`use:magnetic` hides that a site is in doubt.** With the declination typed as -14.8, the report
   rejects RA04-1, RA04-2 and RA04-5. Give each `use:magnetic` and a plunge, and a sheet of those
   three lists them as `chart,chosen`, about 30 degrees off, with exit code 0. This follows the
   table too.
4. **Readings that land in a comment are skipped with no message.** Add `use:sun plunge:60` at the
   end of RA04-3's line, after its remark, and the core is still listed as rejected, with no plunge.
   A core that's named `#2` is in neither the report nor the list, and the exit code can be 0. Both
   follow NOTES.md's rule for comments.
5. **Names that look the same can count as two cores.** Repeat RA04-1 with an en dash or a no-break
   hyphen, as a word processor may write it, or with a Cyrillic А. It counts twice, and the mean
   goes from 14.85 to 14.79. With the en dash in a second sheet, the lab gets both. Turkish capitals
   aren't matched either: `IŞIK-1` and `ışık-1` are two cores, and so are `İz1` and `iz1`, though
   NOTES.md refuses a repeat "in another case". That isn't counted as a bug, since it's Unicode's
   default rule, and the Turkish one would part `I` from `i` for everyone else.
6. **A signal just after the editor closes can lose the edit,** as NOTES.md says. SIGTERM within
   5 ms of the editor's closing left it in neither the sheet, a draft nor a spare copy in 67 of 600
   runs. The sheet was never damaged.

Two smaller things: `orient trip/new.txt` opens the editor even if there's no folder `trip`, and
only fails at the save. And ed exits with 1 after any mistyped command, even if `w` and `q` follow,
so the sheet isn't changed. Both times the edit is kept, and the message says where.
