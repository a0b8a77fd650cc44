# Notes

## Open questions about the spec
None.

## Rules that must always hold
1. Trimming takes away only whole optional rounds, and never one that we've begun.
2. A rest is never shorter than I wrote it. It's only left out along with an optional round that it's part of.
3. If dropping optional rounds can get us out by my finishing time, it does. Beyond those that I marked to drop, it drops none that there's time for.
4. A round that's marked to drop is never run.
5. A round that counts as preferred is never trimmed to make time for an optional round, not yet begun, that neither counts as preferred nor is around one that does.
6. No two groups are sent to the same station at once.
7. The station that a group is shown before the start is the one at which it first works, unless what's dropped changes meanwhile.
8. Work, rest and paused seconds add up exactly to the time elapsed.
9. Whatever I press, the time to go is how long the class will take if nothing more changes.
10. The following rest gets every second that Enter leaves of a period's written length, or what the countdown shows if that's less. Seconds that are cut or taken off lapse, as do unused added ones, and those already owed stay owed.
11. Neither Enter nor `s` ever ends a period that has run for less than two seconds.
12. `-` never ends a period, and never brings its countdown below three seconds.
13. The countdown is always on a screen of at least 40 by 6 while a period is running or paused.
14. The record says what we really did. Saving it never replaces anything that isn't this class's own, and until I quit it never holds up the countdown or a key.

## Other rules
These are the ones that neither SPEC.md nor README.md gives.

### The workout
- A length is one word. A name that could be more of it, as in `rest 1m 30s` or `work 5m 30s sprints`, is refused.
- `(optional)` and `(last N optional)` are refused on a period or a circuit even if they're joined to a name. N is a number in digits, so `(last set optional)` is a name.
- Work or a rest grows with the nearest ladder around it.
- Names of groups, and of one circuit's stations, have to differ by more than case. A station can't be called wait, waited or together, which are what's shown for groups that have none.
- A circuit can't be inside another, and its turns aren't optional by themselves.
- A workout is refused if it has no work or rest, lasts over 24 hours or is nested over 32 deep. The exit code is then 1, and for a wrong command line it's 2.

### The clock
- Each second counts as whatever the clock was doing when it ended. The clock runs on while it asks a question, and Ctrl-Z pauses it. Setting the computer's clock moves the finishing time nearer or further, but changes no period.
- The two seconds before Enter or `s` works don't include paused time. A press that's ignored isn't remembered, and a period of two seconds or less runs in full unless I add to it.
- The following rest is the next one that's run, even if more work comes first. If there isn't one, the class ends that much sooner. An optional round needs time for the saved seconds too if it has that rest, so it may stay dropped when its written length would fit.
- `+` and `-` go to the period that's under way when they arrive, even one that has only just begun. `+` has no limit, and may make the class late. In a rest, `-` takes added seconds first and then gained ones. The screen's "includes 0:05 for finishing early" counts only what's left of those, and the record has both, as in "gained 0:20; shortened 0:15".

### The finishing time and the rounds
- A finishing time is local. One that has passed today means tomorrow if that's within 12 hours by the wall clock, and is otherwise refused.
- If every round would be dropped, the class doesn't start.
- A mark to drop wins over a preference that's passed down, and a preferred round inside one that's marked to drop keeps no round on its account. The list shows only the marks that I made. It calls a round kept if any of its periods will be run, so one that holds nothing but optional rounds is shown as dropped once they all are, even if it's preferred.
- The count of dropped rounds includes those that the class has passed. A round that's marked to drop, or trimmed along with a period of its own, counts as one, whatever is inside it. README.md's limits give the case that counts as more.

### The screen
- The digits are green for work and cyan for a rest, and red for the last three seconds of either. In a pause they're yellow. The bell also rings for a period that a key ends.
- The help lists the keys that apply just then, so `s` isn't there in a rest, nor `d`, `p` and `u` while the list is closed. `+` and `-` share one entry, which is there in every period.
- The list takes the plan's place before the start, and is below the countdown after it. The arrows stop at its ends. If `f` or `q` opens a question over it, Escape closes only the question. The end of the class closes both, and the question goes unanswered.
- A round's label in the list begins with the rounds around it, as in "Round 2/2 · Rung 4/5". Where a line is too wide, those go first, then its length, then its own label, and last the end of its name.
- On a narrow screen, the question about the finishing time is worded more briefly, and the line about it shortens its count of dropped rounds and then leaves that out. If every round is dropped, the line says "nothing is left to run" in place of the time to spare. It's red then or if we'll be late, and otherwise yellow.
- A group's move is wrapped if it's wider than the screen, or left out whole if there aren't the rows for that. Groups that don't fit are shown a page at a time.
- On a short screen, lines give way in this order: empty ones, the totals, the large digits, the progress bar, the rounds, what's next, the hint, the list's title, the help's second row, the heading, all but one row of the moves, all but one row of the list, the keys' help, the finishing time and the count of dropped rounds, the last of the moves, PAUSED, and the picked round. "Not saved" never gives way.

### Saving
- Once the class has begun, its record is saved every five seconds, or less often on a slow disk, and an older record never replaces a newer one. A quit, Ctrl-C, SIGTERM or hangup stops the class at once, and the screen says "Saving the record…" until the last save ends. The file is named for the minute of the start, with -2, -3 and so on if that's taken. If someone changes it, or puts anything but an ordinary file in its place, that and whatever it points to are left alone, and the class saves under the next free name. A record that's moved away is saved again.
