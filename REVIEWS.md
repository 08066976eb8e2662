# Reviews

## 2027-01-06, at 903d379
**No bug found.**

### What was tried
All of it was run through the built program.
- 12,000 random hotels, against a separate model written for this review. They mixed overlapping rules, declines, several moves in a day, stays of no nights, days off, times, `includes`, date ranges and up to six attendants. The lists and sheets matched byte for byte, the right lines got warnings, and the 901 with a double booking were refused.
- Near misses of rules, times and `days off` lines; the years 0000 and 9999; accents, unseen and control characters; and UTF-16.
- Files that were empty, swapped, doubled, cut short, linked or piped in slowly, the output read back as a stay file, and a full disk.
- A year of 3,000 rooms, with 219,000 stays and ten jobs. The lists took 3 s, and sheets for 200 attendants 4 s. One day took 0.7 s either way.

### For the owner to decide
None of these breaks SPEC.md, but each could hurt. They use example/rules.txt unless they say otherwise, and each exits with 0 and no warning about it. "Ada's stay" is `stay 2027-01-04 to 2027-01-07 in 101: Ada`.

Not yet in README.md or NOTES.md:
1. **A guest's name can swallow the next stay.** If `stay 2027-01-04 to 2027-01-07 in 102: Bo` follows Ada's stay on the same line, it becomes part of her name, and 102 gets no work at all. That happens when two files are joined and the first has no final line break, or when only a page break (form feed) or U+0085 parts the two. Likewise, `Ada # cancelled` is a guest who still gets all her work. Should such names be refused?
2. **A repeated option drops the first.** `--attendants Ana --attendants Bo` gives Bo all the work, and two `--on` dates list only the second. Should that be a wrong option?

Already there, and seen to be as described:

3. **A day off can have a list.** With `days off are Sundays`, a checkout on 2027-01-10 lists Full cleaning on that Sunday alone. The ticket says that a day off has no list. If nobody reads Sunday's, the room isn't cleaned, since Monday's doesn't have it. This is the open question in NOTES.md.
4. **A cancelled stay's move can still go to another guest.** Below Ada's stay, put `# cancelled: stay 2027-01-04 to 2027-01-07 in 102: Bo` and then Bo's `moved 2027-01-05 to 301`. Ada's work goes to 301, and 101 isn't cleaned when she checks out. The same happens with `# stay 2027-1-4 …`, or if Bo's line is deleted. A mistyped date is a likely reason to comment a stay out.
5. **Without a `types are` line, a mistyped type gets no warning if a time repeats the slip.** With `room 303 are suite` and `Full cleaning: takes 50 minutes in suite`, 303 misses the suites' daily towels.
6. **"Do not disturb" on the wrong date gets no warning.** `declined 2027-01-05: everything` below Ada's stay changes nothing, since nothing's due. If she really declined on the 6th, her towels are taken as replaced.
7. **Turkish capitals make a second job.** `değişim: daily` and `DEĞİŞİM: daily` list it twice.
8. **Two inputs are slow.** One stay in 301 to 9999-12-31, with `--from` alone, prints 240 MB in 6 s and uses about 380 MB of memory. 30,000 one-room `room` lines take 16 s to read, though 7,000 take 0.6 s.

One slip in NOTES.md's wording: rule 1 says that a job doesn't fall due sooner than the room's rule says, unless it was declined. A job that a day off held can too, if the guest then moves to a room that has it less often. The ticket and a later line of NOTES.md both ask for that.

## 2027-01-06, a second review, at 838126b
**No bug found.** The code is the same as above, so this review looked elsewhere.

### What was tried
All of it was run through the built program.
- 10,000 shuffled rules files, against a separate model of which lines are mistakes: overlapping ranges with letters and leading zeros, second times, circles of `includes`, the whole week off and missing times. Just the right lines were reported in the 8,476 that were refused. The other 1,524 gave the right rooms, order and minutes.
- 20,000 copies of the example with bytes, words, digits or lines changed. None panicked, and none printed a list beside a mistake. In the 5,770 that gave sheets, those had just the list's lines, and their totals added up.
- Editing the files between one morning's list and the next, and replacing the stay file during a run.
- Odd names of rooms, jobs and attendants; the largest numbers; empty and misplaced options; a folder as a file; a closed output; and another time zone.
- Other large shapes, each in half a second or less: 3,000 room types, 2,000 jobs in a chain of `includes`, ten years of daily declines by 100 guests, 3,650 moves in one stay, and over 200,000 mistakes. A month of 3,000 rooms among 3,000 attendants took 5 s.

### For the owner to decide
None of these breaks SPEC.md, but each could hurt, and the worst come first. Each starts from example/rules.txt, and exits with 0 and no warning. Ada arrives in 101 on 2027-01-04. The numbers go on from the review above.

Not yet in README.md or NOTES.md:

9. **Lengthening a stay can lose a job.** Make the sheets `every third night except at checkout`. Ada is to leave on the 7th, so that morning's list has no sheets. She stays on, and her checkout is changed to the 12th, as README.md advises. The sheets now count as changed on the 7th, and are next listed on the 10th, after six nights. Adding `declined 2027-01-07: Change the sheets` brings them to the 8th. Should README.md say so?
10. **Changing the rules rewrites the past for guests who are already there.** As in 9, each run works a stay out afresh from arrival. Should README.md warn of that, or a rule have a starting date? With Ada staying to the 25th:
    - `weekly` sheets are changed on the 11th. On the 15th the rule becomes `every 5 nights`. They're next listed on the 19th, after eight nights, which is longer than either rule allows.
    - With `days off are 2027-01-07`, her sheets are changed on the 8th, and are next due on the 11th. If that line is tidied away on the 9th, they're next listed on the 13th, after five nights.
11. **An empty stay file looks like a quiet day.** It gives "No work is due." So does a run that catches the file just as it's being written over, as 58 of 500 did while a script kept rewriting it. None of 500 did when it was replaced by renaming. Should a file with no stays get a warning?
12. **Joined files can lose a line in two more ways than in 1,** if the first has no final line break. `days off are Sundays` and `Dust: daily` become a job called "days off are SundaysDust", and Sundays are worked. A last line of `# end of week` swallows the next file's first stay, whose move then goes to the guest above.
13. **"and" doesn't part attendants,** though it parts rooms, types and days off. `--attendants "Ana, Bo and Cy"` shares the work between two, and one sheet is for "Bo and Cy".
14. **A slip in a job's name makes a second job.** With `Replace towel: daily in suites`, a suite gets towels twice on night 2, and declining `Replace towels` leaves the other line to be done. A word processor's dashes and double quotes make second jobs too, as its apostrophes once did: `Bath - scrub` and `Bath – scrub`, or `"VIP"` and `“VIP”`.

These follow from README.md or NOTES.md:

15. **A declined job can be done anyway, and again the next day.** Ada moves to 102 on the 7th and declines the sheets, while Bo checks out of it with his own sheets due. They're changed for Bo, but Ada's are still put off to the 8th. Likewise, a sheet can have `[-] Change the sheets` beside a `[ ] Deep clean` that includes them.
16. **A rule that can never apply gets no warning.** `Replace towels: weekly in standard rooms` loses to the rule for every other night. `Air: daily except in suites and standard rooms` covers no room. `#2 linen: daily` is a comment.
