# Site RA04, an andesite flow on Mount Rainier. The readings are made up.
latitude = 46.8529
longitude = -121.7604
utc_offset = -7
declination = 14.8
tolerance = 3

# core  date        time   shadow  magnetic
RA04-1  2026-07-14  9:42   123.5   31
RA04-2  2026-07-14  10:05  80      353
RA04-3  2026-07-14  10:31  201     97     # near a lightning strike?
RA04-4  2026-07-14  ?      95.5    20.5
RA04-5  2026-07-14  11:20  66      358.5
