#!/bin/sh
# Runs the built program, $PROGRAM, on 3,000 rooms that are shared among 200 attendants.
set -eu

cat > rules <<'END'
types are standard rooms and suites
rooms 1 to 2000 are standard rooms
rooms 2001 to 3000 are suites
Replace towels: daily
Full cleaning: at checkout
Replace towels: takes 300 minutes
Replace towels: takes 600 minutes in suites
Full cleaning: takes 300 minutes
Full cleaning: takes 600 minutes in suites
Full cleaning: includes Replace towels
END

# Every room changes hands on the 15th, and is left on the 31st.
awk 'BEGIN {
  for (room = 1; room <= 3000; room++) {
    printf "stay 2027-01-01 to 2027-01-15 in %d: Ada\n", room
    printf "stay 2027-01-15 to 2027-01-31 in %d: Bo\n", room
  }
}' > stays

# These 30 days take well under a second, so the limit only catches a much slower way to share.
"$PROGRAM" rules stays > list
timeout 10 "$PROGRAM" rules stays --attendants "$(seq -s , 1 200)" > sheets ||
  { echo "a month's sheets failed, or took over 10 s"; exit 1; }

expect_count() {
  found=$(grep -c -- "$2" sheets)
  [ "$found" = "$1" ] || { echo "expected $1 lines with '$2', but got $found"; exit 1; }
}

# Each attendant has 20 standard rooms or 10 suites.
expect_count 6000 '^[A-Z]'
expect_count 6000 ', 6000 min$'
expect_count 6000 ' RUSH '
expect_count 6000 ' included '

# Returns each line of work with its date, and without what a sheet adds.
work_in() {
  awk '/^[A-Z]/ { day = substr($2, 1, 10) }
    /^ / { sub(/ RUSH/, ""); sub(/  ([0-9]+ min|included)/, ""); $1 = $1; print day, $0 }' "$1" | sort
}

work_in list > listed
work_in sheets > shared
cmp listed shared
