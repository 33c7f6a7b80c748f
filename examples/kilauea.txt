# Site KI07, a basalt flow on Kilauea. The readings are made up.
latitude = 19.42
longitude = -155.29
utc_offset = -10
declination = 9.5
tolerance = 3

# core  date        time   shadow  magnetic
KI07-1  2026-05-17  8:10   40      288       plunge:42
KI07-2  2026-05-17  8:35   115.5   4         plunge:35.5
KI07-3  2026-05-17  8:55   210     100       plunge:-12.25
KI07-4  2026-05-17  9:20   75      300       plunge:60
KI07-5  2026-05-17  9:40   160     15        plunge:51 use:sun
KI07-6  2026-05-17  ?      ?       350.5     plunge:18
