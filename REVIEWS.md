# Reviews

## 2027-01-06, at 903d379
**No bug found.**

### What was tried
All of it was run through the built program.
- 12,000 random hotels, against a separate model written for this review. They mixed overlapping rules, declines, several moves in a day, stays of no nights, days off, times, `includes`, date ranges and up to six attendants. The lists and sheets matched byte for byte, the right lines got warnings, and the 901 with a double booking were refused.
- Near misses of rules, times and `days off` lines; the years 0000 and 9999; accents, unseen and control characters; and UTF-16.
- Files that were empty, swapped, doubled, cut short, linked or piped in slowly, the output read back as a stay file, and a full disk.
- A year of 3,000 rooms, with 219,000 stays and ten jobs. The lists took 3 s, and sheets for 200 attendants 4 s. One day took 0.7 s either way.

### For the owner to decide
None of these breaks SPEC.md, but each could hurt. They use example/rules.txt unless they say otherwise, and each exits with 0 and no warning about it. "Ada's stay" is `stay 2027-01-04 to 2027-01-07 in 101: Ada`.

Not yet in README.md or NOTES.md:
1. **A guest's name can swallow the next stay.** If `stay 2027-01-04 to 2027-01-07 in 102: Bo` follows Ada's stay on the same line, it becomes part of her name, and 102 gets no work at all. That happens when two files are joined and the first has no final line break, or when only a page break (form feed) or U+0085 parts the two. Likewise, `Ada # cancelled` is a guest who still gets all her work. Should such names be refused?
2. **A repeated option drops the first.** `--attendants Ana --attendants Bo` gives Bo all the work, and two `--on` dates list only the second. Should that be a wrong option?

Already there, and seen to be as described:

3. **A day off can have a list.** With `days off are Sundays`, a checkout on 2027-01-10 lists Full cleaning on that Sunday alone. The ticket says that a day off has no list. If nobody reads Sunday's, the room isn't cleaned, since Monday's doesn't have it. This is the open question in NOTES.md.
4. **A cancelled stay's move can still go to another guest.** Below Ada's stay, put `# cancelled: stay 2027-01-04 to 2027-01-07 in 102: Bo` and then Bo's `moved 2027-01-05 to 301`. Ada's work goes to 301, and 101 isn't cleaned when she checks out. The same happens with `# stay 2027-1-4 …`, or if Bo's line is deleted. A mistyped date is a likely reason to comment a stay out.
5. **Without a `types are` line, a mistyped type gets no warning if a time repeats the slip.** With `room 303 are suite` and `Full cleaning: takes 50 minutes in suite`, 303 misses the suites' daily towels.
6. **"Do not disturb" on the wrong date gets no warning.** `declined 2027-01-05: everything` below Ada's stay changes nothing, since nothing's due. If she really declined on the 6th, her towels are taken as replaced.
7. **Turkish capitals make a second job.** `değişim: daily` and `DEĞİŞİM: daily` list it twice.
8. **Two inputs are slow.** One stay in 301 to 9999-12-31, with `--from` alone, prints 240 MB in 6 s and uses about 380 MB of memory. 30,000 one-room `room` lines take 16 s to read, though 7,000 take 0.6 s.

One slip in NOTES.md's wording: rule 1 says that a job doesn't fall due sooner than the room's rule says, unless it was declined. A job that a day off held can too, if the guest then moves to a room that has it less often. The ticket and a later line of NOTES.md both ask for that.
