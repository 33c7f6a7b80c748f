# orient

A geologist who drills oriented rock cores records two azimuths for each core, one from a sun
compass and one from a magnetic compass. `orient` checks the two against each other, and rejects
each core whose compasses disagree by more than you allow. From the cores that pass, it works out
the site's mean magnetic declination. It can also list each core's final orientation for the lab.

Build it with `stet build -o orient`. The examples below run from this folder.

## A sheet and its report

Each site has an *orientation sheet*. That's a text file with five settings, and a line for each
core:

    $ cat examples/rainier.txt
    # Site RA04, an andesite flow on Mount Rainier. The readings are made up.
    latitude = 46.8529
    longitude = -121.7604
    utc_offset = -7
    declination = 14.8
    tolerance = 3

    # core  date        time   shadow  magnetic
    RA04-1  2026-07-14  9:42   123.5   31
    RA04-2  2026-07-14  10:05  80      353
    RA04-3  2026-07-14  10:31  201     97     # near a lightning strike?
    RA04-4  2026-07-14  ?      95.5    20.5
    RA04-5  2026-07-14  11:20  66      358.5

This command checks the sheet and prints its report:

    $ ./orient --no-edit examples/rainier.txt
    core       sun    true  mag+dec  disagreement  result
    RA04-1  102.12   45.62    45.80          0.18  accepted
    RA04-2  107.24    7.24     7.80          0.56  accepted
    RA04-3  113.63  134.63   111.80         22.83  REJECTED
    RA04-4       -       -    35.30             -  incomplete: no time
    RA04-5  128.18   14.18    13.30          0.88  accepted

    Cores: 3 accepted, 1 rejected, 1 incomplete (tolerance 3.00)
    Declination on the sheet: 14.80 (14.80 E)
    Mean local declination: 14.85 (14.85 E)

The `sun` column is the sun's azimuth at the time of the reading, and `true` is the core's azimuth
by the sun compass. `mag+dec` is the magnetic reading plus the sheet's declination. A core is
accepted if those last two disagree by no more than the tolerance, and only accepted cores enter the
mean. A core that lacks its date, its time or a compass reading is incomplete, so it's neither
accepted nor rejected.

A row has a warning if the sun was more than 1 degree below the horizon, or more than 85 degrees
above it. A warning doesn't change the verdict, so such a core can enter the mean.

To fix typos and fill gaps, leave out `--no-edit`, as in `./orient site.txt`. That opens the sheet
in the editor that `$VISUAL` or else `$EDITOR` names, and prints the report when you save and quit.
A sheet that doesn't exist yet starts from a template. If the sheet has mistakes, they're listed by
line, and there's no report.

## The lab's list

The lab needs an azimuth and a plunge for each core. This sheet gives the plunges, and says that the
sun compass is to be trusted for one core:

    $ cat examples/kilauea.txt
    # Site KI07, a basalt flow on Kilauea. The readings are made up.
    latitude = 19.42
    longitude = -155.29
    utc_offset = -10
    declination = 9.5
    tolerance = 3

    # core  date        time   shadow  magnetic
    KI07-1  2026-05-17  8:10   40      288       plunge:42
    KI07-2  2026-05-17  8:35   115.5   4         plunge:35.5
    KI07-3  2026-05-17  8:55   210     100       plunge:-12.25
    KI07-4  2026-05-17  9:20   75      300       plunge:60
    KI07-5  2026-05-17  9:40   160     15        plunge:51 use:sun
    KI07-6  2026-05-17  ?      ?       350.5     plunge:18

With `--lab`, the tool prints CSV in place of the report. It opens no editor and writes no file.

    $ ./orient --lab examples/kilauea.txt
    sheet,core,azimuth,plunge,method,note
    examples/kilauea.txt,KI07-1,298.69,42.00,sun,checked
    examples/kilauea.txt,KI07-2,15.50,35.50,sun,checked
    examples/kilauea.txt,KI07-3,111.00,-12.25,sun,checked
    examples/kilauea.txt,KI07-4,,60.00,,rejected
    examples/kilauea.txt,KI07-5,63.13,51.00,sun,chosen
    examples/kilauea.txt,KI07-6,1.56,18.00,local,unchecked

Every core gets a row, in the order given, and what's unknown is left empty. You can name several
sheets, as in `./orient --lab a.txt b.txt > lab.csv`. Each sheet is its own site, and a core's name
may be in only one of them. If any sheet has a mistake or can't be read, there's no list, and every
sheet's own mistakes are listed.

### Which azimuth the lab gets

A core has a sun reading if it has a date, a time and a shadow angle. A site is *in doubt* if it has
a rejected core, and at least as many rejected as accepted. The sun was *below the horizon* if the
report warns so. The first line that fits decides:

| The core | Compass | Note |
|-|-|-|
| has `use:sun` and a sun reading, isn't accepted, and its sun was below the horizon | none | `sun warning` |
| has `use:`, and that compass's reading | that one | `chosen` |
| has `use:` without that reading, or has neither reading | none | `no reading` |
| is accepted | sun | `checked` |
| is rejected | none | `rejected` |
| is at a site in doubt | none | `site in doubt` |
| has only a sun reading, with a warning in the report | none | `sun warning` |
| has only one reading | that one | `unchecked` |

The method says where the azimuth came from:

- `sun` is the report's true azimuth.
- `local` is the magnetic reading plus the mean local declination. That takes a mean, three or more
  accepted cores, and a site that isn't in doubt.
- `chart` is the magnetic reading plus the sheet's declination, which is used otherwise.

### Fewer decimals

For a lab that takes fewer decimals, add `--decimals N`, as in `./orient --lab --decimals 1 a.txt`.
N is 0, 1 or 2, and is 2 if you leave the option out. Each azimuth and plunge is rounded from its
two-decimal number to the nearest with N decimals, and one that's halfway goes away from zero. Zero
has no sign, and an azimuth that would round up to 360 is printed as 0:

| `--decimals` | Azimuths | Plunges |
|-|-|-|
| 2 | `6.85`, `359.95` | `42.00`, `-12.25`, `-0.04` |
| 1 | `6.9`, `0.0` | `42.0`, `-12.3`, `0.0` |
| 0 | `7`, `0` | `42`, `-12`, `0` |

Only the printing changes, and everything is still worked out in hundredths. Any other N is refused.
So is `--decimals` with no N, without `--lab` or given twice. The report always has two decimals.

## Exit codes

| Code | For a report | For the lab's list |
|-|-|-|
| 0 | There's a core, and every core is accepted. | Every sheet has a core, and every core has an azimuth and a plunge. |
| 1 | Any other report was printed. | Any other list was printed. |
| 2 | The sheet has mistakes or can't be read or saved, the edit was empty, or the report can't be printed. | A sheet has mistakes or can't be read, or the list can't be printed. |

A wrong command line exits with 2 as well.

## Writing a sheet

A sheet needs each of these settings once. They may come anywhere in it, and cover every core.

- `latitude` is in degrees north, and `longitude` is in degrees east.
- `utc_offset` is how far your watch was ahead of universal time, as in `-7` or `+5:30`.
- `declination` is the one that you expect at the site, from a chart or a model. East is positive.
- `tolerance` is the largest disagreement to accept.

A core's line gives its name, the date, the time, the shadow angle and the magnetic azimuth. Angles
are in decimal degrees, dates are from 1900 to 2099, and times are on the 24-hour clock. Write `?`
for a reading that you don't have. A comment starts at a word that begins with `#`.

The shadow angle runs clockwise from the shadow to the core's direction, so the true azimuth is the
sun's azimuth, plus 180, plus the shadow angle. That's what a Pomeroy orienter shows, since its dial
is numbered counterclockwise. For a dial that's numbered clockwise, enter 360 minus the reading.

After its magnetic reading, a core may have two more words, in either order and once each. They
never change a verdict, the mean or the report.

- `plunge:42.5` gives degrees below horizontal, from -90 to 90. `plunge:?` is the same as none.
- `use:sun` or `use:magnetic` chooses the compass that you trust for that core.

Naming a core twice is a mistake, in one sheet or across several. Names are printed as you wrote
them, but they're compared in this way:

- Upper and lower case count as the same.
- Every kind of dash counts as `-`. Those are U+2010 to U+2015 and the minus sign, U+2212.
- Characters that don't show are left out, such as a zero-width or no-break space, a control
  character (U+0000 to U+001F and U+007F to U+009F) or the blank Braille cell (U+2800). A name with
  nothing else is a mistake.
- Letters that only look alike, such as Latin and Cyrillic A, stay different. So do Turkish dotted
  and dotless i, which makes `IŞIK-1` and `ışık-1` two cores. Such a repeat isn't noticed.

## More about editing

Your editor works on a copy in the temporary folder, which is `$TMPDIR` or else `/tmp`. The copy
replaces the sheet when the editor exits with 0, so its command has to wait until you're done, as
`code --wait` does. If it closes with the text unchanged, the tool says so on standard error and
names that folder. To cancel an edit and leave the sheet as it was, empty the text and save.

A new sheet gets the permissions of any new text file, by your umask, and an existing one keeps its
own. The copies that the tool puts in the temporary folder are private.

Your editor has to save UTF-8, even to cancel an edit. If it doesn't, the characters that can't be
read are lost, even from the copy of the edit that's kept aside. The sheet is then left alone,
except where the edit can pass for UTF-8. That happens if it's UTF-16 with no byte-order mark, or if
each word with such a character looks like one with a U+FFFD that the sheet already had. Such an
edit is saved with no message.

### Finding work that didn't reach the sheet

What you save after the editor's command has returned, or what you saved before the terminal was
closed, is left in the temporary folder. The tool doesn't look for it. This lists such files, newest
first:

    ls -lt "${TMPDIR:-/tmp}" | grep -e 'tmp-.*-draft\.txt' -e 'orient-.*\.txt'

Their names don't say which sheet they're from, so open them, and copy what you need into the sheet.
Do it soon, since many systems empty that folder when they restart.

## What's proved, and what's only tested

What's *proved* holds for every input, unless the tool is killed or crashes. What's *only tested*
has been tried on examples and generated inputs. `stet prove --thorough` checks the proofs, and
`stet test --thorough --scripts` runs the tests.

In short, it's proved that no core or mistake on a sheet is skipped, that each core is judged and
listed by the rules above, and that only your edit is written to a sheet. The sun's position and its
warnings, the averaging, the reading of single words and the wording of messages are only tested.
The sections below give the details.

### The command line

The proofs start once the tool reads a sheet or opens the editor. So these are only tested:

- The tool gets that far, understands a right command line and refuses a wrong one.
- A wrong or repeated `--decimals`, or one without `--lab`, is refused before any editor opens, with
  a message that names it.

### Reading a sheet

These are proved:

- Every line that isn't blank, a comment, a valid setting or a valid core is listed as a mistake,
  with its number. A sheet with any mistake gets no report, and one with none is never refused.
- A sheet that gets a report has each setting once and no core's name twice. The site has the values
  on the settings' lines, and the cores are those on the other lines, in order. A reading is a gap
  only where the sheet has `?`.
- A core has a plunge or a chosen compass exactly when its line gives one, and no plunge is outside
  -90 to 90. Any other word after the magnetic reading, or a second of either, is a mistake.
- No core has a date outside 1900 to 2099, and no date inside those years is refused for its year.

These are only tested:

- Which dates, angles, times and offsets are valid, and what they stand for, is tested on examples,
  on every short spelling from a few characters, and on long numbers at the edges of ranges and
  roundings.
- Which names are valid, and which count as the same, is tested with each of Unicode's characters,
  and on generated mixes of dashes and characters that don't show.
- That a good line isn't listed along with the bad ones is tested against a plain reader, on sheets
  that are damaged anywhere.
- Examples test which unusual line breaks make a comment a mistake, the wording of mistakes, and how
  their line numbers are printed.

### Judging the cores

These are proved:

- Every azimuth is at least 0 and less than 360, and wrapping one doesn't change its direction.
- A core's sun is worked out from the site's place and offset, and that core's date and time.
  Universal time is the watch's time minus its offset. Writing the same instant in another zone
  changes no azimuth and no verdict, so long as its date is still from 1900 to 2099.
- The true azimuth is the sun's, plus 180, plus the shadow angle. It's compared with the magnetic
  reading plus the site's declination.
- Their disagreement is the smaller angle between them, and never above 180. Every core without a
  gap is judged, and is accepted exactly when that's within the tolerance.
- The declination that a core implies is its true azimuth minus its magnetic reading, whatever the
  sheet's declination is. For an accepted core, it's within the tolerance of the sheet's.
- The values that are averaged are the accepted cores' implied declinations, once each. So striking
  out any other core never changes the mean, and there's no mean if none is accepted.
- `plunge:` and `use:` never change a verdict, the mean or anything else in the report.

These are only tested:

- The sun's position is tested against two published examples and the Astronomical Almanac's
  formulas. It's within 0.02 degrees of sky of those from 1900 to 2099, and within 0.01 from 1950 to
  2050.
- The averaging itself is tested against a plain model of a circular mean.

That the sun's direction and the mean's are finite numbers is checked on every call.

### The report

These are proved:

- Unless printing fails, the report has a row for every core, in the sheet's order, with that core's
  name, azimuths, disagreement and verdict. It ends with the mean, if there is one.
- A run that checks a sheet exits with 0 exactly when the report was printed, there's a core, and
  all are accepted. It exits with 1 after any other report, and otherwise with 2.
- If the sheet can't be read or saved, or the report can't be printed, there's a message.

The wording of those messages is only tested. So are the report's headings, counts and warnings, the
tolerance and the sheet's declination under its table, and the degrees east or west.

### The list

These are proved:

- There's a list exactly when every sheet can be read and has no mistake, and no name is in two of
  them. Otherwise there's a message for each sheet that can't be read and for each sheet's own
  mistakes.
- Unless printing fails, every core of every sheet has exactly one row, in order, with its sheet's
  path and its own name and plunge. The values are in the order shown above, and a sheet's rows are
  worked out from that sheet alone.
- Each core's compass, note, azimuth and method follow the rules in "Which azimuth the lab gets".
- A rejected core has no azimuth, unless its compass was chosen.
- No core's azimuth is from a sun that's worked out to be more than 1 degree below the horizon,
  unless that core is accepted.
- Each azimuth and plunge is rounded as "Fewer decimals" says. So no azimuth in the list is 360 or
  more, and no plunge is outside -90 to 90. Without `--decimals`, they're printed unrounded, with
  two decimals.
- The number of decimals never changes which cores get an azimuth or a plunge, any other cell, or
  the exit code.
- The exit code is 0 exactly when the list was printed, every sheet has a core, and every core has
  an azimuth and a plunge. It's 1 after any other list, and otherwise 2.

These are only tested:

- The report gives a warning at the right times. Some of the list's rules depend on that.
- Every name that's in two sheets is pointed out, with its line and the earlier sheet.
- Each path and name is written out whole, with the right quotes, so that a CSV reader gets it back.
- The heading, each note, and each number's digits, point and sign are spelled correctly.
- The whole list matches a model that works it out from each sheet's printed report.

### Editing

Here, your *edit* is what your editor has saved, as UTF-8, by the time that its command exits with
0. Anything that's saved later isn't seen. These are proved:

- Only your edit is ever written to the sheet, and only if the sheet is still as it was when the
  editor opened. Another program that writes in the instant between that check and the save can
  still be overwritten.
- A sheet is never replaced or created with nothing but white space or a byte-order mark. If you
  empty the text, no copy is made and there's no report.
- Any other change is saved to the sheet, kept in another file or printed on standard error. The
  tool always tries the sheet, unless the edit has U+FFFD, the mark for an unreadable character.
- Before saving, the tool tries to put a spare copy of your edit in another file, and only removes
  that once the sheet has the edit. Such files get random names, so that one doesn't overwrite
  another, but that isn't proved.
- The report is on your edit, and only comes once the sheet holds it.
- If the editor closes and nothing is saved to the sheet, there's a message.
- With `--no-edit` or `--lab`, no editor is opened and no file is written.

These are only tested:

- An edit that isn't UTF-8 leaves the sheet alone, while a U+FFFD that the sheet already had doesn't
  keep an edit from being saved.
- An editor that fails or is killed leaves its draft.
- Each message has the right words, and says where an edit was kept.
- A new sheet, an existing one and the copies in the temporary folder get the right permissions.
- A second person editing, a full disk and a save that hangs lose no edit, and a power cut leaves
  the old sheet or the new one.
