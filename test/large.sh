#!/bin/sh
# Takes a sheet of 200,000 cores through the editor and --lab. The mean has to stay exact over so many.
set -e

printf 'latitude = 35\nlongitude = 33\nutc_offset = 3\ndeclination = 4\n' > site.txt
awk 'BEGIN { for (i = 0; i < 200000; i++) print "c" i, "1994-05-23 16:09 68", 140 + i % 20 }' >> site.txt
echo 'echo "tolerance = 3" >> "$1"' > editor

code=0
VISUAL='sh editor' "$PROGRAM" site.txt > out || code=$?
test "$code" = 1

# Every core points to 154.14, so magnetic readings from 148 to 153 pass, and they average 150.5.
cat > expected <<'END'
Cores: 60000 accepted, 140000 rejected, 0 incomplete (tolerance 3.00)
Declination on the sheet: 4.00 (4.00 E)
Mean local declination: 3.64 (3.64 E)
END
tail -n 3 out | diff expected -
test "$(tail -n 1 site.txt)" = 'tolerance = 3'

# The lab's list of that sheet and 200 more. The first is in doubt, and that spreads to no other.
awk 'BEGIN {
  for (s = 0; s < 200; s++) {
    file = "more" s ".txt"
    print "latitude = 35\nlongitude = 33\nutc_offset = 3\ndeclination = 4\ntolerance = 3" > file
    for (i = 0; i < 1000; i++) print "m" s "-" i, "1994-05-23 16:09", (i % 2 ? 68 : "?"), "149 plunge:5" > file
    close(file)
  }
}'
code=0
"$PROGRAM" --lab site.txt more*.txt > out || code=$?
test "$code" = 1

cat > expected <<'END'
140000 ,,,rejected
60000 154.14,,sun,checked
100000 154.14,5.00,local,unchecked
100000 154.14,5.00,sun,checked
END
tail -n +2 out | cut -d, -f3- | LC_ALL=C sort | uniq -c | sed 's/^ *//' | diff expected -

# In whole degrees, nothing changes but the angles.
sed -e 's/,154\.14,/,154,/' -e 's/,5\.00,/,5,/' out > expected
code=0
"$PROGRAM" --lab --decimals 0 site.txt more*.txt > out || code=$?
test "$code" = 1
cmp expected out
