# Notes

## Open questions about the spec
None.

## Rules that must always hold
Each run works every stay out afresh from arrival, so these hold by the files as they now are, whatever an earlier list said.

1. No guest waits longer for a repeating job than the rule for their room says, except over days off. The job doesn't fall due sooner unless they declined it, or a day off held it and they've since moved to a room that has it less often.
2. No repeating job is listed on a day off. One that a day off held, or that was declined, is due on the next working day, and later repeats count from the day it's done.
3. A move doesn't restart or shift a guest's schedule, and the work is listed in the room that the guest has that day.
4. A new guest starts a fresh count, whatever the last guest in that room did.
5. Every room that a guest leaves, by a move or at checkout, gets its checkout jobs that day, even on a day off, and nobody can decline them.
6. A job is listed at most once for a room on a day, however many rules call for it.
7. If a rule can't be understood, it's reported with its line, and no list is printed.
8. In a file that lists its types, no room has a type outside that list.
9. A move or a decline below a commented-out stay never changes another guest's work.
10. No valid stay, move or decline ever becomes part of a guest's name.
11. Every attendant who's named gets their own sheet on each day with work, or the run is refused.
12. Every row of a day's list is on exactly one sheet, and a room's rows are all on the same one.
13. No other way to cut a day's rooms into runs gives the busiest attendant fewer minutes.

## Other rules that a user would notice

### Options
- Giving `--on`, `--from`, `--to` or `--attendants` more than once is a wrong option, even with the same value.
- Attendants' names are parted by a comma, by the whole word "and" in any capitals, or by a comma and then "and". Only spaces and commas end a word, so `Sandy`, `Bo & Cy`, `Di-and-Ed` and `Bo and/or Cy` are one name each.
- An empty or repeated attendant is a wrong option. Their names are compared as jobs' are, so capitals, spacing, unseen characters and the style of an apostrophe don't make a new one.

### Both files
- Files have to be UTF-8. A line ends with LF, CR LF or CR, or with a word processor's line break: U+2028, U+2029 or a vertical tab.
- Characters that can't be seen don't matter. In the names of jobs, types and rooms, `’` and `‘` are the same as `'`. Turkish capitals make different names, so `değişim` and `DEĞİŞİM` are two jobs.

### Rooms and types
- Every room and type that's used has to be declared, anywhere in the rules file, and a room only once. A listed type needn't have rooms, but neither a rule nor a time can name a type that has none.
- Leading zeros don't matter in a room's number, so 007 is room 7. A range may have letters around its numbers, as in `A1 to A20`, but only a name's first number counts up, so `2-1 to 2-9` is refused.
- A type's name, on a `rooms` or a `types are` line, can't contain a comma, a colon, `#`, "and", "are" or "except". Nor can it end as a rule does, like "vacuumed daily" or "aired weekly in suites", since that line is taken for a rule with no colon.
- The names on a `types are` line are separated as they are after `in`. A second such line is a mistake. With none, any name makes a type, so `room 303 are suite` leaves 303 out of the rules for `suites`.

### Jobs, times and days off
- No job can be called "everything". Nor can its name begin with the whole words `days off are` or `types are`, which catches a rule that's been joined onto such a line. "Days off area" is a job.
- A rule that's joined onto a `rooms` line becomes a job with a long name, and a stay in one of those rooms is refused, since they aren't declared.
- `every first` and `every 1st` are refused with `night` or `day`, and the message suggests `daily`. `every 1 night` and `every one night` mean daily.
- Each job that a `takes` or `includes` line names needs a rule for when it's due.
- A time's number is written in digits, or as a word up to ten, before `minutes` or `minute`. A time can name several types after `in`, but can't have `except in`. A job's second plain time, or second for one type, is a mistake even if its minutes are the same, though one line may name a type twice.
- With `--attendants`, a missing time is a mistake even where nothing's due, or where another job always includes that one.
- All that follows `includes` is one job's name, even if it has commas or "and". A full stop at the end is dropped, unless a job's name has it. Saying the same thing twice isn't a mistake.
- If A includes B and B includes C, then A includes C, even when B isn't due. A line that, with those above it, makes a job include itself is a mistake.
- Each item of a `days off` line is a date, or a weekday's full name, singular or plural. They're separated as types are after `in`, a day may be named twice, and the line may end with a full stop. With any other item, with none or with a colon, it's a mistake.
- A line that, with those above it, takes off all seven weekdays is a mistake. Dates don't count toward that, so they can close the hotel for any length of time.

### Stays
- A stay can have no nights, and a guest can move on any day of it, even twice.
- Two stays can't have one room on the same night, but a room can change hands within a day. A stay of no nights in the middle of another's is a double booking too.
- Declining a job that no rule repeats is a mistake.
- A guest's name can't contain a date's shape, as in 2027-01-31, which catches a line that's been joined onto it. The shape counts even if it's no real day, is inside a longer number or has unseen characters in it. Only 0 to 9 and the plain hyphen make it.
- A commented-out stay ends the stay above it, so a move or a decline that's left between it and the next stay is a mistake. It may have any number of `#` before it, with or without spaces, and only its first two words matter. The second has to be a real date, written as in a stay, so `# stay 2027-02-30` is an ordinary comment.

### When work is due
- Repeating work is due on the day of checkout too, unless its rule says `except at checkout`.
- After a move, the new room's interval applies to the nights since the job was last done, or since arrival. If they've already reached it, the job is due on the day of the move. So a suite's job for every third night falls on nights 4, 7 and 10 for a guest who moves into a suite on night 4.
- A job that was declined, or that fell due on a day off, is still owed. So it's listed on the next working day even if the guest has moved to a room that has it less often. It waits while no rule calls for it in their room, and is due if they move on to a room that has it. It's dropped if they check out first, or on that day under `except at checkout`.
- Days off count among the nights. A job that waited is listed once, however many days it missed, and gets no note: "put off from yesterday" means that it was declined the day before.
- Declining a job that isn't due, as no repeating job is on a day off, or that's due only as a checkout job, changes nothing.

### Lists and sheets
- Days with no work are left out. If none has any, the program prints "No work is due."
- Rooms are listed by any letters before their number, then by the number, and then by the rest as text, so 2-10 comes before 2-9. Their apostrophes count as straight. A room's jobs are in the order of their first rules. Guests who share a row are in the stay file's order, which needn't be the order of their dates.
- A job is printed as its first rule spells it, a guest's or a room's name as the stay file has it, and an attendant's as it was given, once it's trimmed.
- A row names each guest and reason for its job once.
- A row counts its job's time in that room once, however many reasons it has. A `[-]` row counts no minutes and includes no other job. A sheet's heading has its total.
- Each day is shared by itself. The first attendant takes the longest run that doesn't go over the fewest minutes that the busiest can have. The remaining rooms are shared among the others in the same way, finding the fewest afresh, so nine equal rooms among four go 3, 2, 2, 2. A room that counts no minutes is shared like any other, and an attendant with no rooms gets the heading alone.
- A checkout, an arrival or a move can make a rush, and each stay is its own guest, even under the same name. A guest who enters and leaves a room on one day doesn't make it a rush, unless another enters or leaves it too.
- Rushes don't affect the sharing, and a rush room with no work isn't on any sheet. `RUSH` comes one space after the room's name, in the same column.

### Mistakes and warnings
- Some mistakes are reported only once others are mended. A file has to be UTF-8 first. The stay file isn't read until the rules file has no mistakes. Missing times, each at the rule that needs it, come after the rules file's other mistakes, and double bookings after the stay file's.
- Rooms aren't checked against a list of types that can't be understood. A `takes`, `includes` or `days off` line that's a mistake doesn't count against those below it. If none of a job's rules can be understood, then the lines that name that job are reported too.
- The moves and declines below a bad stay line, or below a line that starts with an unknown word, aren't checked until that's mended, and a bad move can make the next one look wrong.
- With no `types are` line, a type that's named neither after `in` nor after `except in`, by a rule or a time, gets one warning, with its first `rooms` line. These come once the rules file is accepted, whichever days are asked for, and even if the stay file is refused.
- A stay file with no stays, even one with comments, gets a warning, so that it isn't taken for a quiet day. The program still prints "No work is due." and exits with 0.
- A decline that changes nothing gets a warning if its line names the job and its day is among those asked for. The warning says whether the job isn't due or is a checkout job.
