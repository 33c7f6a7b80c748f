# Notes

## Open questions
- Should a name be a mistake if only a control character or a blank Braille cell comes before its
  `#`? It is after a no-break space, since the line looks like a comment. But a sheet with no repeat
  and no blank name has to keep its report, so for now such a line is a core.

## Rules that must always hold
1. Every azimuth that I'm shown is at least 0 and less than 360, even after rounding.
2. A disagreement is the smaller angle between the two azimuths, and never above 180.
3. A core is accepted exactly when its disagreement is within the tolerance.
4. Only accepted cores enter the mean declination.
5. The sun is placed by universal time, so the zone that my watch was set to makes no difference.
6. What I save in an editor that saves UTF-8 isn't lost, even if it has mistakes, unless the edit is
   empty. No copy of that is kept. An edit doesn't overwrite a change that someone else made
   meanwhile.
7. A line that can't be understood is pointed out to me, and never skipped or guessed at.
8. Emptying the text in an editor that saves UTF-8 never changes or creates a sheet.
9. No core is ever judged by a date outside 1900 to 2099, and every real date inside those years is
   taken. It's the date as written that counts, and not the date in universal time.
10. The lab never gets an azimuth for a rejected core, unless I chose its compass.
11. Every core is in the lab's list exactly once, and no other sheet changes its row.
12. `plunge:` and `use:` never change a verdict, the mean or the report.
13. The number of decimals never changes which cores get an azimuth or a plunge, their methods and
    notes, or the exit code.
14. Without `--decimals`, the lab's list has two decimals. The report always does.
15. The lab never gets a sun azimuth from a time when the sun was below the horizon, unless that
    core is accepted.
16. No core counts twice under names that differ only by their dashes (`-`, U+2010 to U+2015 and
    U+2212), or by characters that don't show.

## Other rules
- Azimuths are worked in hundredths of a degree, so the verdict follows from the printed numbers.
  Finer readings are rounded to the nearest hundredth, and a finer tolerance is rounded down.
- A dial reading is from 0 to 360, where 360 is north. Anything else is a mistake, and isn't
  wrapped.
- The true azimuth is the sun's, plus 180, plus the shadow angle. So that angle runs clockwise from
  the shadow to the core's direction, as on a Pomeroy orienter, whose dial is numbered
  counterclockwise. For a dial that's numbered clockwise, enter 360 minus the reading.
- A declination is printed from 0 up to 360, with degrees east or west beside it, as in
  `356.50 (3.50 W)`. One up to 180 is east, and any above that is west.
- A west longitude or declination can be written as -10 or as 350.
- A date outside 1900 to 2099 is a mistake on its line, even if the core has a gap. The message for
  any bad date gives those years.
- A time may have seconds. An offset is whole hours, or hours and minutes, and is less than a day.
- All five settings are required, and they may come anywhere in the sheet. They cover every core.
- Setting something twice is a mistake.
- A core's name is one word of any length, with no `=`. Every row is padded to the longest name.
- `plunge:` and `use:` are in lower case, with no space after the colon. `use:?` is a mistake, and
  so is a second `plunge:`, even after `plunge:?`. A plunge that's halfway between two hundredths is
  rounded away from zero, as a declination is.
- A comment starts at a word that begins with `#`. It's a mistake if a name doesn't show at all, or
  if it has only spaces or Unicode's default ignorable characters before a `#`.
- A line ends with LF or CR LF. Any other line break inside a comment, such as a lone CR, is a
  mistake, since an editor may show the rest of the comment as a line of its own.
- A sheet with any mistake gets no report. A core with a gap isn't a mistake: it's neither accepted
  nor rejected, and its row shows whatever could be worked out.
- The mean is a circular mean, so 359 and 1 average to 0. There's none if no core is accepted, or if
  the accepted ones cancel out, which takes a tolerance of 90 or more.
- A row has a warning if the sun was more than 1 degree below the horizon, or more than 85 above it.
  That doesn't change the verdict, so such a core can enter the mean.
- The editor is the one that VISUAL or else EDITOR names. It works on a copy, and the sheet is
  replaced when it exits with 0, unless the edit is empty. A sheet that wasn't changed isn't
  rewritten, and a template that wasn't changed creates nothing.
- An edit is empty if it changes the text and leaves only white space or a byte-order mark. As on a
  blank line, no-break and zero-width spaces count as white space. A lone comment isn't empty.
- An empty sheet that's left unchanged, or checked with `--no-edit`, has its missing settings
  listed.
- A sheet that something else changed while the editor was open gets no report, even if I changed
  nothing myself.
- The advice that the editor has to wait comes whenever it exits with 0 and the text is unchanged.
  That's before any other message, even one that the sheet was changed or removed meanwhile. For an
  untouched template, it's at the end of the message that nothing was created.
- If the editor fails after saving, or the sheet can't be saved, the edit is left in the temporary
  folder, and the message names the file. If that can't be written, it's printed on standard error.
  An editor that fails leaves its draft even if it emptied it.
- If the tool is killed while the editor is open or the sheet is being saved, there's no message,
  but what I saved is in the temporary folder, as `tmp-*-draft.txt` or `orient-*.txt`. It's in
  neither for an instant after the editor closes.
- A sheet has to be UTF-8. One that isn't is refused before the editor opens. An edit that isn't
  is left in the temporary folder, with U+FFFD for each character that couldn't be read, and the
  sheet stays as it was. So is an edit that adds or changes a word with a U+FFFD of its own. UTF-16
  with no byte-order mark can pass for UTF-8, and is then saved as it is and has mistakes.
- A name that's repeated in another sheet is only looked for among the sheets that have no mistakes
  of their own, and is listed after those mistakes. A sheet that's named twice repeats all its cores.
- The lab's list has each path and name byte for byte, even with control characters. Only CR and LF
  count as line breaks that need quotes.
- A sheet with no cores adds no row to the list, and the heading is printed even if there are none.
- An azimuth that `--decimals` would round up to 360 is north, and is printed as `0.0` or `0`, by
  rule 1. That's from 359.95 with one decimal, and from 359.50 with none.
- `--decimals` rounds the two-decimal number, and not the reading. So `plunge:10.449` is 10.45, and
  then `10.5` with one decimal. With none, it's `10`.
- `--lab` and `--no-edit` may be given twice. If `--decimals` has a wrong N and there's no sheet, the
  message is about `--decimals`.
