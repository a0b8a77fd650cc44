# Notes

## Open questions about the spec
None.

## Rules that must always hold
1. Trimming takes away only whole optional rounds, and never one that we've begun.
2. A rest is never shorter than I wrote it.
3. If dropping optional rounds can get us out by my finishing time, it does. Beyond those that I marked to drop, it drops none that there's time for.
4. No two groups are sent to the same station at once.
5. Work, rest and paused seconds add up exactly to the time elapsed.
6. The following rest gets every second that Enter leaves of a period's written length, or what the countdown shows if that's less. Seconds that are cut or taken off lapse, as do unused added ones, and those already owed stay owed.
7. The record says what we really did, and never replaces anything that isn't this class's own.
8. Neither Enter nor `s` ever ends a period that has run for less than two seconds.
9. The station that a group is shown before the start is the one at which it first works, unless what's dropped changes meanwhile.
10. The countdown is always on a screen of at least 40 by 6 while a period is running or paused.
11. A round that's marked to drop is never run.
12. A round that counts as preferred is never trimmed to make time for an optional round, not yet begun, that neither counts as preferred nor is around one that does.
13. Whatever I press, the time to go is how long the class will take if nothing more changes.
14. `-` never ends a period, and never brings its countdown below three seconds.
15. Until I quit, saving never holds up the countdown or a key.

## Other rules
- Every rest is required, except one that's part of an optional round, which goes when that round does.
- If the required rounds alone don't fit, they're all run in full, and the screen says how late the class will end.
- Each group starts a circuit at a different station, and all of them move on together. If there are more groups than stations, the spare groups wait their turn.
- The following rest is the next one that's run, even if more work comes first. If there isn't one, the class ends that much sooner. An optional round needs time for the saved seconds too if it has that rest, so it may stay dropped when its written length would fit.
- A round counts as preferred if I marked it so, or if the nearest optional round around it counts as preferred and has no period outside the optional rounds within it. That lasts after the outer round has begun. A mark to drop still wins, and the list shows only the marks that I made.
- Rounds that count as preferred are kept first, and then the others, in the order that they're written, each if there's still time for it. So a short one may be kept after a long one is dropped. A circuit's turns aren't optional by themselves.
- A preferred round inside one that's marked to drop keeps no round on its account.
- The list calls a round kept if any of its periods will be run. So one that holds nothing but optional rounds is shown as dropped once they all are, even if it's preferred.
- The count of dropped rounds includes those that the class has passed. A round that's marked to drop, or trimmed along with a period of its own, counts as one, whatever is inside it.
- `+` and `-` go to the period that's under way when they arrive, even one that has only just begun. `+` has no limit, and may make the class late.
- `-` can take off what a rest gained, once any added seconds are gone. The screen's "includes 0:05 for finishing early" then counts only what wasn't taken off, and the record has both, as in "gained 0:20; shortened 0:15". In a rest with no added or gained seconds, `-` does nothing.
- The list takes the plan's place before the start, and is below the countdown after it. It stays open until I close it or the class ends. `f` and `q` work while it's open, and Escape then closes only the question. The arrows stop at its ends.
- A round's label in the list begins with the rounds around it, as in "Round 2/2 · Rung 4/5". Where a line is too wide, those go first, then its length, then its own label, and last the end of its name.
- The help lists the keys that apply just then, so `s` isn't there in a rest, nor `d`, `p` and `u` while the list is closed. `+` and `-` share one entry, which is there in every period.
- The finishing time goes on applying. Waiting to start or pausing may drop more rounds, and a later time brings back those that the class hasn't passed.
- If every round would be dropped, the class doesn't start.
- A finishing time is local, on the 24-hour clock. One that has passed today means tomorrow if that's within 12 hours by the wall clock, and is otherwise refused.
- Time is counted in whole seconds from the start. Each counts as whatever the clock was doing when it ended, so the second in which a key is pressed goes to what follows the key.
- The two seconds before Enter or `s` works are those of the record's Done column, so paused time doesn't count. A press that's ignored isn't remembered, and a period of two seconds or less runs in full unless I add to it.
- The clock runs on while it asks a question. Ctrl-Z pauses it. Setting the computer's clock moves the finishing time nearer or further, but changes no period.
- When the class ends, any open question closes unanswered, and the record keeps the finishing time that applied then.
- A length is one word. A name that could be more of it, as in `rest 1m 30s` or `work 5m 30s sprints`, is refused.
- `(optional)` and `(last N optional)` are refused on a period or a circuit even if they're joined to a name. N is a number in digits, so `(last set optional)` is a name.
- A period grows with the nearest ladder around it. A rest may grow too.
- Names of groups, and of one circuit's stations, have to differ by more than case. A station can't be called wait, waited or together, which are what's shown for groups that have none. A circuit can't be inside another.
- A workout is refused if it lasts over 24 hours, since a finishing time is a time of day, or is nested over 32 deep.
- The bell rings at the end of each period, and the digits are red for its last three seconds. A group's move is wrapped if it's wider than the screen, and groups that don't fit on the screen are shown a page at a time.
- On a short screen, lines give way in this order: empty ones, the totals, the large digits, the progress bar, the rounds, what's next, the hint, the list's title, the help's second row, the heading, all but one row of the moves, all but one row of the list, the keys' help, the finishing time and the count of dropped rounds, the last of the moves, PAUSED, and the picked round. A move that no longer fits is left out whole. On a narrow screen, the question about the finishing time is worded more briefly.
- From 40 columns up, the line about the finishing time has that time and all of how late we'll be, or how much there is to spare. Its count of dropped rounds is shortened, and then left out. If every round is dropped, it says "nothing is left to run" in place of the time to spare.
- The record is saved every five seconds once the class has begun, and at any quit, Ctrl-C or hangup. It's named for the minute of the start, with -2, -3 and so on if that's taken. If the last save fails, the record is printed and the exit code is 1.
- On a slow disk, saves come less often, and an older record never replaces a newer one. A quit, Ctrl-C, SIGTERM or hangup stops the class at once, and the screen then says "Saving the record…" for however long the last save takes.
- If someone changes the record while the clock is open, their file is left alone, and the class saves under the next free name. Anything but an ordinary file in its place, such as a link or a folder, counts as such a change, and whatever it points to is left alone too. A record that's moved away is saved again.
