#!/bin/sh
# Runs the built program, $PROGRAM, on a year of a 1,000-room hotel, and on the longest stays.
set -eu

cat > rules <<'END'
rooms 1 to 900 are standard rooms
rooms 901 to 1000 are suites
Change the sheets: every third night
Replace towels: daily in suites
Full cleaning: at checkout
END

expect_count() {
  found=$(grep -cF -- "$2" list)
  [ "$found" = "$1" ] || { echo "expected $1 lines with '$2', but got $found"; exit 1; }
}

# Each room has three 9-night stays a month. Sheets are declined on night 3, so they're changed on
# nights 4 and 7.
awk 'BEGIN {
  for (room = 1; room <= 1000; room++) for (month = 1; month <= 12; month++) for (day = 1; day < 28; day += 9) {
    printf "stay 2027-%02d-%02d to 2027-%02d-%02d in %d: Guest\n", month, day, month, day + 9, room
    printf "  declined 2027-%02d-%02d: Change the sheets\n", month, day + 3
  }
}' > stays
"$PROGRAM" rules stays > list
expect_count 36000 '[-] Change the sheets'
expect_count 72000 '[ ] Change the sheets'
expect_count 32400 '[ ] Replace towels'
expect_count 36000 '[ ] Full cleaning'

echo 'stay 0000-01-01 to 9999-12-31 in 901: Methuselah' > stays
"$PROGRAM" rules stays --on 9999-12-31 > list
expect_count 1 'Friday 9999-12-31'
expect_count 1 'Methuselah: night 3652424'
expect_count 1 'Methuselah: checkout'

# Residents with no end in sight get a far-off checkout, which mustn't hold up today's list.
awk 'BEGIN {
  for (room = 1; room <= 1000; room++) {
    printf "stay 2027-01-01 to 9999-12-31 in %d: Resident\n", room
    printf "  declined 2027-01-04: Change the sheets\n"
  }
}' > stays
timeout 20 "$PROGRAM" rules stays --from 2027-01-04 --to 2027-01-05 > list ||
  { echo "two days' lists failed, or took over 20 s"; exit 1; }
expect_count 1000 '[-] Change the sheets'
expect_count 1000 '[ ] Change the sheets'
expect_count 200 '[ ] Replace towels'

# With Sundays and the 1st to the 28th of each month of 2027 off, towels are changed on the other
# 29 days, less the 4 that are Sundays. Sheets are changed once in each month but February.
awk 'BEGIN {
  print "days off are Sundays"
  for (month = 1; month <= 12; month++) for (day = 1; day <= 28; day++) {
    printf "days off are 2027-%02d-%02d\n", month, day
  }
}' >> rules
"$PROGRAM" rules stays --to 2027-12-31 > list 2> warnings
expect_count 25 ' 2027-'
expect_count 2500 '[ ] Replace towels'
expect_count 11000 '[ ] Change the sheets'
expect_count 13500 'Resident'
