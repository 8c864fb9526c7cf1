#!/bin/sh
# Runs the built program, $PROGRAM, on far more data than a farm would have.
set -eu

# A million fish, one to a line, in 24 samples of three stockings.
awk 'BEGIN {
  srand(1)
  print "date,length"
  for (i = 0; i < 1000000; i++) {
    month = i % 24
    noise = sqrt(-2 * log(1 - 0.999999 * rand())) * cos(6.283185 * rand())
    size = 12 + 10 * int(3 * rand()) + month + 1.8 * noise
    printf "%d-%02d-15,%.2f\n", 2026 + int(month / 12), 1 + month % 12, size
  }
}' > million.csv
"$PROGRAM" million.csv > million.svg
grep -q '1,000,000 fish measured in 24 samples' million.svg
test "$(grep -c "class='growth' points" million.svg)" = 3

# The same fish with a season, and then the whole calendar's winters.
season=0,0,20,60,100,100,100,100,90,50,15,0
"$PROGRAM" million.csv --season $season > seasonal.svg
test "$(grep -c "class='growth' points" seasonal.svg)" = 3
awk 'BEGIN {
  print "date,length"
  for (year = 0; year <= 9999; year++) printf "%04d-06-01,%.2f\n", year, 20 + year / 1000
}' > years.csv
"$PROGRAM" years.csv --season $season > years.svg
test "$(grep -c "class='growth' points" years.svg)" = 1
python3 - <<'END'
import xml.etree.ElementTree as xml
shaded = xml.parse("years.svg").findall(".//{*}rect[@class='no-growth']")
assert len(shaded) == 10_000 + 1, len(shaded)  # One is the legend's.
END

# The million fish with a pond and a note of two lines each, and then with a ditto mark near the end.
awk 'NR == 1 { print $0 ",pond,notes"; next } { print $0 ",north,\"thin,\npale\"" }' million.csv > noted.csv
"$PROGRAM" noted.csv > noted.svg 2> err
cmp million.svg noted.svg
grep -q 'ignored columns: "notes"' err
printf '2026-01-15,20,north,"\n2026-01-15,21,north,"\n' >> noted.csv
code=0
"$PROGRAM" noted.csv > noted.svg 2> err || code=$?
test "$code" = 1
test ! -s noted.svg
grep -q 'line 2000002: .* ditto mark' err

# The million fish in a sheet that has a million other ponds as well, each with a bad date.
awk 'NR == 1 { print "pond," $0; next } { print "North," $0; print "cage " NR ",June,20" }' million.csv > farm.csv
"$PROGRAM" farm.csv --pond north > north.svg
grep -q 'over time: North</text>' north.svg
sed 's/over time: North/over time/' north.svg | cmp - million.svg
code=0
"$PROGRAM" farm.csv --pond West > west.svg 2> err || code=$?
test "$code" = 1
test ! -s west.svg
grep -q 'no pond "West". The input has "North", "cage 2", .*, "cage 1000001"$' err

# That sheet with a column that only its last row fills, and then with a row that names no pond. The
# picture replaces the last one, but not the sheet.
{ sed 's/$/,/' farm.csv; echo 'South,June,20,5'; } > wide.csv
"$PROGRAM" wide.csv --pond north -o million.svg 2> err
cmp north.svg million.svg
grep -q 'ignored columns: column 4 (no heading)' err
echo ',2026-01-15,20,' >> wide.csv
code=0
"$PROGRAM" wide.csv --pond north 2> err || code=$?
test "$code" = 1
grep -q 'line 2000003: no pond name' err
code=0
"$PROGRAM" million.csv -o wide.csv 2> err || code=$?
test "$code" = 2

# The most fish that a sample can have, spread evenly up to the greatest length.
awk 'BEGIN {
  print "date,length,count"
  for (i = 1; i <= 100000; i++) print "2026-01-15," i ",10000"
}' > limits.csv
"$PROGRAM" limits.csv > limits.svg
grep -q '1,000,000,000 fish measured in 1 sample' limits.svg
"$PROGRAM" limits.csv --mesh 13 > limits_with_mesh.svg
grep -q '1,000,000,000 fish measured in 1 sample' limits_with_mesh.svg
