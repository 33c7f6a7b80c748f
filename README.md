# orient

Opens a site's orientation sheet in your editor. When you save and quit, it works out each core's
true azimuth from the sun compass, and compares that with the magnetic reading plus the site's
declination. It rejects the cores that disagree by more than your tolerance, and prints the mean
local declination of the rest. It can also list each core's final orientation for the lab.

    stet build -o orient                      # builds it
    ./orient site.txt                         # edits with $VISUAL or $EDITOR, and then checks
    ./orient --lab a.txt b.txt > lab.csv      # lists the cores of one or more sheets
    ./orient --no-edit examples/rainier.txt   # only checks

A sheet that doesn't exist yet starts from a template. Emptying the text, in an editor that saves
UTF-8, cancels the edit and leaves the sheet as it was. A new sheet gets the permissions of any new
text file, by your umask, and an existing one keeps its own. The copies that the tool puts in the
temporary folder are private. The last command prints:

    core       sun    true  mag+dec  disagreement  result
    RA04-1  102.12   45.62    45.80          0.18  accepted
    RA04-2  107.24    7.24     7.80          0.56  accepted
    RA04-3  113.63  134.63   111.80         22.83  REJECTED
    RA04-4       -       -    35.30             -  incomplete: no time
    RA04-5  128.18   14.18    13.30          0.88  accepted

    Cores: 3 accepted, 1 rejected, 1 incomplete (tolerance 3.00)
    Declination on the sheet: 14.80 (14.80 E)
    Mean local declination: 14.85 (14.85 E)

It exits with 0 if every core is accepted, and with 1 if any is rejected or incomplete, or there are
none. It exits with 2 if the sheet has mistakes, which it lists by line, or can't be read or saved,
or if the edit was empty or the report can't be printed.

Your editor has to save UTF-8. If it doesn't, the characters that can't be read are lost, even from
the copy of the edit that's kept aside. The sheet is then left alone, except where the edit can pass
for UTF-8: if it's UTF-16 with no byte-order mark, or if each word with such a character looks like
one with a U+FFFD that the sheet already had. That's saved with no message.

## Finding work that didn't reach the sheet

Your editor works on a copy in the temporary folder, which is `$TMPDIR` or else `/tmp`. Its command
has to wait until you're done, as `code --wait` does. If it closes with the text unchanged, the tool
says so on standard error and names that folder.

What you save after the command has returned, or what you saved before the terminal was closed, is
left in that folder. The tool doesn't look for it. This lists such files, newest first:

    ls -lt "${TMPDIR:-/tmp}" | grep -e 'tmp-.*-draft\.txt' -e 'orient-.*\.txt'

Their names don't say which sheet they're from, so open them, and copy what you need into the sheet.
Do it soon, since many systems empty that folder when they restart.

## The sheet

    latitude = 46.8529     # north is positive
    longitude = -121.7604  # east is positive
    utc_offset = -7        # how far your watch was ahead of universal time, as in +5:30
    declination = 14.8     # east is positive
    tolerance = 3

    # core  date        time   shadow  magnetic
    RA04-1  2026-07-14  9:42   123.5   31
    RA04-4  2026-07-14  ?      95.5    20.5

Angles are in decimal degrees, dates are from 1900 to 2099, times are on the 24-hour clock, and `?`
is a gap. The shadow angle runs clockwise from the shadow to the core's direction, so the true
azimuth is the sun's azimuth, plus 180, plus the shadow angle.

Naming a core twice is a mistake, in one sheet or across several. Names are printed as you wrote
them, but these don't make one name differ from another:

- Upper and lower case.
- The kind of dash. U+2010 to U+2015 and the minus sign U+2212 count as `-`.
- Characters that don't show, such as a zero-width or no-break space, a control character (U+0000 to
  U+001F and U+007F to U+009F) or the blank Braille cell (U+2800). A name with nothing else is a
  mistake.

Letters that only look alike, such as Latin and Cyrillic A, stay different. So do Turkish dotted and
dotless i, which makes `IŞIK-1` and `ışık-1` two cores. Such a repeat isn't noticed.

After its magnetic reading, a core may have two more words, in either order and once each. They
never change a verdict, the mean or the report.

- `plunge:42.5` gives degrees below horizontal, from -90 to 90. `plunge:?` is the same as none.
- `use:sun` or `use:magnetic` chooses the compass that you trust for that core.

## The lab's list

`orient --lab SHEET...` prints CSV in place of the report. It opens no editor and writes no file.
Every core gets a row, in the order given, and what's unknown is left empty:

    sheet,core,azimuth,plunge,method,note
    site.txt,RA04-1,45.62,42.00,sun,checked
    site.txt,RA04-3,,60.00,,rejected
    site.txt,RA04-4,6.85,18.00,local,unchecked

A core has a sun reading if it has a date, a time and a shadow angle. A site is *in doubt* if it has
a rejected core, and at least as many rejected as accepted. The sun was *below the horizon* if the
report warns so, which is from more than 1 degree below. The first line that fits decides:

| The core | Compass | Note |
|-|-|-|
| has `use:sun` and a sun reading, isn't accepted, and its sun was below the horizon | none | `sun warning` |
| has `use:`, and that compass's reading | that one | `chosen` |
| has `use:` without that reading, or has neither reading | none | `no reading` |
| is accepted | sun | `checked` |
| is rejected | none | `rejected` |
| is at a site in doubt | none | `site in doubt` |
| has only a sun reading, with a warning in the report | none | `sun warning` |
| has only one reading | that one | `unchecked` |

The method says where the azimuth came from:

- `sun` is the report's true azimuth.
- `local` is the magnetic reading plus the mean local declination. That takes a mean, three or more
  accepted cores, and a site that isn't in doubt.
- `chart` is the magnetic reading plus the sheet's declination, which is used otherwise.

Each sheet is its own site, and a core's name may be in only one of them. The exit code is 0 if
every sheet has a core, and every core has an azimuth and a plunge, and 1 after any other list. If
any sheet has a mistake or can't be read, there's no list, every sheet's own mistakes are listed,
and the exit code is 2. It's also 2 if the list can't be printed.

For a lab that takes fewer decimals, add `--decimals N`, as in `orient --lab --decimals 1 a.txt`.
N is 0, 1 or 2, and is 2 if you leave the option out. Each azimuth and plunge is rounded from its
two-decimal number to the nearest with N decimals, and one that's halfway goes away from zero. Zero
has no sign, and an azimuth that would round up to 360 is printed as 0:

| `--decimals` | Azimuths | Plunges |
|-|-|-|
| 2 | `6.85`, `359.95` | `42.00`, `-12.25`, `-0.04` |
| 1 | `6.9`, `0.0` | `42.0`, `-12.3`, `0.0` |
| 0 | `7`, `0` | `42`, `-12`, `0` |

Only the printing changes, and everything is still worked out in hundredths. Any other N is refused
with exit code 2. So is `--decimals` with no N, without `--lab` or given twice. The report always has
two decimals.

## What's proved

Each of these holds for every input, unless the tool is killed or crashes. They share one gap: they
start once the tool reads a sheet or opens the editor. That it gets that far, and that it
understands a right command line and refuses a wrong one, is only tested.

**Reading the sheet**

- Every line that isn't blank, a comment, a valid setting or a valid core is listed as a mistake,
  with its number. A sheet with any mistake gets no report, and one with none is never refused.
- A sheet that gets a report has each setting once and no core's name twice. The site has the values
  on the settings' lines, and the cores are those on the other lines, in order. A reading is a gap
  only where the sheet has `?`.
- A core has a plunge or a chosen compass exactly when its line gives one, and no plunge is outside
  -90 to 90. Any other word after the magnetic reading, or a second of either, is a mistake.
- No core has a date outside 1900 to 2099, and no date inside those years is refused for its year.
- How a single word is read is only tested: which dates, angles, times and offsets are valid, and
  what they stand for. So is which names are valid, which count as the same, and which unusual line
  breaks make a comment a mistake.

**Judging a core**

- Every azimuth is at least 0 and less than 360, and wrapping one doesn't change its direction.
- A disagreement is the smaller angle between two azimuths, and never above 180.
- A core's sun is worked out from the site's place and offset, and that core's date and time.
  Universal time is the watch's time minus its offset, and writing the same instant in another zone
  changes no azimuth and no verdict, so long as its date is still from 1900 to 2099. Where the sun
  is at that instant is only tested.
- The true azimuth is the sun's, plus 180, plus the shadow angle. It's compared with the magnetic
  reading plus the site's declination.
- Every core without a gap is judged, and is accepted exactly when the disagreement between those
  two azimuths is within the tolerance.
- The declination that a core implies is its true azimuth minus its magnetic reading, whatever the
  sheet's declination is. For an accepted core, it's within the tolerance of the sheet's.
- The values that are averaged are the accepted cores' implied declinations, once each. So striking
  out any other core never changes the mean, and there's no mean if none is accepted. The averaging
  itself is only tested.
- `plunge:` and `use:` never change a verdict, the mean or anything else in the report.

**The report and the exit code**

- Unless printing fails, the report has a row for every core, in the sheet's order, with that core's
  name, azimuths, disagreement and verdict. It ends with the mean, if there is one.
- A run that checks a sheet exits with 0 exactly when the report was printed, there's a core, and
  all are accepted. It exits with 1 after any other report, and otherwise with 2.
- If the sheet can't be read or saved, or the report can't be printed, there's a message. Its
  wording is only tested.

**The lab's list**

- Unless printing fails, every core of every sheet has exactly one row, in order, with its sheet's
  path and its own name and plunge. A sheet's rows are worked out from that sheet alone.
- A rejected core has no azimuth, unless its compass was chosen.
- No core's azimuth is from a sun that's worked out to be more than 1 degree below the horizon,
  unless that core is accepted.
- Each core's compass and note follow the table above, and its azimuth and method follow the rules
  below it. When the report gives a warning is only tested, and so is how each note is spelled.
- A row's values are in the order shown above. That its path and name are written out whole, with
  the right quotes, is only tested. So is the heading.
- Each azimuth and plunge is printed as the nearest number with the decimals that were asked for,
  and halfway goes away from zero, except that 360 is printed as 0. So no azimuth in the list is 360
  or more, and no plunge is outside -90 to 90. Without `--decimals`, they're printed unrounded, with
  two. How the digits, the point and the sign are spelled is only tested.
- The number of decimals never changes which cores get an azimuth or a plunge, any other cell, or
  the exit code.
- There's a list exactly when every sheet can be read and has no mistake, and no name is in two of
  them. Otherwise there's a message for each sheet that can't be read and for each sheet's own
  mistakes. That every repeat is listed, with its line and the earlier sheet, is only tested.
- The exit code is 0 exactly when the list was printed, every sheet has a core, and every core has
  an azimuth and a plunge. It's 1 after any other list, and otherwise 2.

**Editing**

Here, your *edit* is what your editor has saved, as UTF-8, by the time that its command exits with
0. So the command has to wait for you, as `code --wait` does. Anything saved later isn't seen.

- Only your edit is ever written to the sheet, and only if the sheet is still as it was when the
  editor opened. Another program that writes in the instant between that check and the save can
  still be overwritten.
- A sheet is never replaced or created with nothing but white space or a byte-order mark. If you
  empty the text, no copy is made and there's no report.
- Any other change is saved to the sheet, kept in another file or printed on standard error. The
  tool always tries the sheet, unless the edit has U+FFFD, the mark for an unreadable character.
  Whether it tries then is only tested.
- Before saving, the tool tries to put a spare copy of your edit in another file, and only removes
  that once the sheet has the edit. Such files get random names, so that one doesn't overwrite
  another, but that isn't proved.
- The report is on your edit, and only comes once the sheet holds it.
- If the editor closes and nothing is saved to the sheet, there's a message. Its wording is only
  tested.
- With `--no-edit` or `--lab`, no editor is opened and no file is written.

## What's only tested

- The sun's position, against two published examples and the Astronomical Almanac's formulas. It's
  within 0.02 degrees of sky of those from 1900 to 2099, and within 0.01 from 1950 to 2050.
- The circular mean, against a plain model.
- Reading single values, on examples, on every short spelling from a few characters, and on long
  numbers at the edges of ranges and roundings.
- Which names count as the same, with each of Unicode's characters, and on drawn mixes of dashes and
  characters that don't show.
- The wording of mistakes and how their line numbers are printed. That a good line isn't listed
  along with the bad ones is tested against a plain reader, on sheets that are damaged anywhere.
- The report's headings, counts and warnings, the tolerance and the sheet's declination under its
  table, and the degrees east or west.
- The lab's whole list, against a model that works it out from each sheet's printed report, and
  that a CSV reader gets back every path and name.
- That a wrong or repeated `--decimals`, or one without `--lab`, is refused before any editor opens,
  with a message that names it.
- That an editor that fails or is killed leaves its draft, that the message says where an edit was
  kept, and that an edit that isn't UTF-8 leaves the sheet alone.
- The permissions of a new sheet, an existing one and the copies in the temporary folder.
- That a second person editing, a full disk and a save that hangs lose no edit, and that a power cut
  leaves the old sheet or the new one.

That the sun's direction and the mean's are finite numbers is checked on every call.
