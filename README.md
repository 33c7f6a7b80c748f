# orient

Opens a site's orientation sheet in your editor. When you save and quit, it works out each core's
true azimuth from the sun compass, and compares that with the magnetic reading plus the site's
declination. It rejects the cores that disagree by more than your tolerance, and prints the mean
local declination of the rest.

    stet build -o orient                      # builds it
    ./orient site.txt                         # edits with $VISUAL or $EDITOR, and then checks
    ./orient --no-edit examples/rainier.txt   # only checks

A sheet that doesn't exist yet starts from a template. The last command prints:

    core       sun    true  mag+dec  disagreement  result
    RA04-1  102.12   45.62    45.80          0.18  accepted
    RA04-2  107.24    7.24     7.80          0.56  accepted
    RA04-3  113.63  134.63   111.80         22.83  REJECTED
    RA04-4       -       -    35.30             -  incomplete: no time
    RA04-5  128.18   14.18    13.30          0.88  accepted

    Cores: 3 accepted, 1 rejected, 1 incomplete (tolerance 3.00)
    Declination on the sheet: 14.80 (14.80 E)
    Mean local declination: 14.85 (14.85 E)

It exits with 0 if every core is accepted, and with 1 if any is rejected or incomplete, or there are
none. It exits with 2 if the sheet has mistakes, which it lists by line, or can't be read or saved.

## The sheet

    latitude = 46.8529     # north is positive
    longitude = -121.7604  # east is positive
    utc_offset = -7        # how far your watch was ahead of universal time, as in +5:30
    declination = 14.8     # east is positive
    tolerance = 3

    # core  date        time   shadow  magnetic
    RA04-1  2026-07-14  9:42   123.5   31
    RA04-4  2026-07-14  ?      95.5    20.5

Angles are in decimal degrees, times are on the 24-hour clock, and `?` is a gap. The shadow angle
runs clockwise from the shadow to the core's direction, so the true azimuth is the sun's azimuth,
plus 180, plus the shadow angle.

## What's proved

- Every azimuth is at least 0 and less than 360, and wrapping one doesn't change its direction.
- A disagreement is the smaller angle between two azimuths, and never above 180.
- Every core without a gap is judged, and is accepted exactly when the disagreement between its two
  reported azimuths is within the tolerance.
- The declination that an accepted core implies is within the tolerance of the sheet's.
- Striking out a rejected or incomplete core never changes the mean.
- Universal time is the watch's time minus its offset, and two watches that show the same instant
  give the same sun.
- What's written to the sheet is exactly what the editor handed back.

## What's only tested

- The sun's position, against two published examples, and to 0.01 degrees of sky against the
  Astronomical Almanac's formulas from 1950 to 2050.
- Getting the two azimuths from the sheet's readings and offset, and the averaging itself.
- Reading the sheet, listing its mistakes and printing the report.
- That an edit survives mistakes in it, an editor that fails, a second person editing and a full
  disk, and that a power cut leaves the old sheet or the new one.

That the sun's direction is a finite number is checked on every call.
