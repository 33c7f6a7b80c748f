# Notes

## Rules that must always hold
1. Every azimuth that I'm shown is at least 0 and less than 360, even after rounding.
2. A disagreement is the smaller angle between the two azimuths, and never above 180.
3. A core is accepted exactly when its disagreement is within the tolerance.
4. Only accepted cores enter the mean declination.
5. The sun is placed by universal time, so the zone that my watch was set to makes no difference.
6. What I save in an editor that saves UTF-8 isn't lost, even if it has mistakes. The one exception
   is an empty edit, which never changes or creates a sheet, and of which no copy is kept.
7. An edit doesn't overwrite a change that someone else made meanwhile.
8. A line that can't be understood is pointed out to me, and never skipped or guessed at.
9. No core is ever judged by a date outside 1900 to 2099, and every real date inside those years is
   taken. It's the date as written that counts, and not the date in universal time.
10. No core counts twice under names that differ only by their dashes (`-`, U+2010 to U+2015 and
    U+2212), or by characters that don't show.
11. Every core is in the lab's list exactly once, and no other sheet changes its row.
12. The lab never gets an azimuth for a rejected core, unless I chose its compass.
13. The lab never gets a sun azimuth from a time when the sun was below the horizon, unless that
    core is accepted.
14. `plunge:` and `use:` never change a verdict, the mean or the report.
15. `--decimals` only changes how the list's angles are printed. It never changes which cores get an
    azimuth or a plunge, their methods and notes, or the exit code.

## Other rules
These are the ones that neither SPEC.md nor README.md gives.

### The sheet
- Angles are worked in hundredths of a degree, so the verdict follows from the printed numbers. A
  finer reading, plunge or declination is rounded to the nearest hundredth, and halfway goes away
  from zero. A finer tolerance is rounded down.
- A dial reading is from 0 to 360, where 360 is north. Anything else is a mistake, and isn't
  wrapped.
- A west longitude or declination can be written as -10 or as 350.
- A date outside 1900 to 2099 is a mistake even if the core has a gap. The message for any bad date
  gives those years.
- A time may have seconds. An offset is whole hours, or hours and minutes, and is less than a day.
- A core's name is one word of any length, with no `=`.
- `plunge:` and `use:` are in lower case, with no space after the colon. `use:?` is a mistake, and
  so is a second `plunge:`, even after `plunge:?`.
- A name that has only white space or Unicode's default ignorable characters before a `#` is a
  mistake, since it looks like a comment. But a line with a control character that isn't white
  space, or a blank Braille cell, before its `#` is a core.
- A line ends with LF or CR LF. Any other line break inside a comment, such as a lone CR, is a
  mistake, since an editor may show the rest of the comment as a line of its own.
- With `--lab`, a mistake names its sheet exactly as I typed it. Otherwise `trip/./a.txt` is
  shortened to `trip/a.txt`.

### The report
- An incomplete core's row shows whatever could be worked out. Rows are padded to the longest name.
- The mean is a circular mean, so 359 and 1 average to 0. There's none if the accepted cores cancel
  out, which takes a tolerance of 90 or more.
- A declination is printed from 0 up to 360, with degrees east or west beside it, as in
  `356.50 (3.50 W)`. One up to 180 is east, and any above that is west.

### The lab's list
- A name that's repeated in another sheet is only looked for among the sheets that have no mistakes
  of their own, and is listed after those mistakes. A sheet that's named twice repeats all its
  cores.
- The list has each path and name byte for byte, even with control characters. Only CR and LF count
  as line breaks that need quotes.
- A sheet with no cores adds no row, and the heading is printed even if there are none.
- `--decimals` is the only option that can't be given twice. If its N is wrong and there's no sheet,
  the message is about `--decimals`.

### Editing
- An edit is empty if it changes the text and leaves only white space or a byte-order mark. As on a
  blank line, no-break and zero-width spaces count as white space. A lone comment isn't empty. A
  sheet that was already empty, and stays as it was, has its missing settings listed.
- If the editor exits with 0 and the text is unchanged, no sheet is rewritten or created. The advice
  that the editor has to wait then comes before any other message, even one that the sheet was
  changed or removed meanwhile. For an untouched template, it ends the message that nothing was
  created.
- A sheet that something else changed while the editor was open gets no report, even if I changed
  nothing myself.
- A sheet that isn't UTF-8 is refused before the editor opens. An edit that isn't UTF-8, or that
  adds or changes a word with a U+FFFD, is kept aside, with U+FFFD for each unreadable character.
- If the editor fails after saving, or the sheet can't be saved, the edit is left in the temporary
  folder, and the message names the file. If that can't be written, it's printed on standard error.
  An editor that fails leaves its draft even if it emptied it.
- If the tool is killed while the editor is open or the sheet is being saved, there's no message,
  but what I saved is in the temporary folder. It's nowhere for an instant after the editor closes.
