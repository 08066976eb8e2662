# Notes

## Open questions about the spec
- **Does a move count as a checkout for the room that's left?** We say yes. Otherwise the next guest would get a room that nobody had cleaned.
- **Is repeating work due on the day of checkout?** We say yes, since the spec makes no exception, and a declined job "comes due again the next day". A rule can opt out with `except at checkout`.
- **What is "the same schedule" after a move to a room with other rules?** The guest keeps the count of nights since the job was last done, or since arrival, and the new room's rule is applied to that count. If the count has already reached it, the job is due on the day of the move.
- **Does a declined job follow the guest to a room where no rule calls for it?** We say no: a job for suites isn't listed in a standard room. It's still owed if the guest moves on to a room that has it.

## Rules that must always hold
1. No guest waits longer for a repeating job than the rule for their room says, and the job isn't due sooner unless they declined it.
2. A declined job is due again the next day, and later repeats count from the day it's done.
3. A move doesn't restart or shift a guest's schedule, and the work is listed in the room that the guest has that day.
4. A new guest starts a fresh count, whatever the last guest in that room did.
5. Every room that a guest leaves gets its checkout jobs that day, and nobody can decline them.
6. A job is listed at most once for a room on a day, however many rules call for it.
7. If a rule can't be understood, it's reported with its line, and no list is printed.
