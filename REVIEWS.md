# Reviews

## 2027-01-06, at 1cf605a
There are two bugs, both in the line about the finishing time. I found no wrong time or station, no lost record and no panic.

In a workout, ` / ` separates lines, and `>` stands for one indent.

### Bugs
**1. A narrow screen doesn't say that the class will end late.**
- Input: `work 30m Run`, at 40 by 24, with a finishing time five minutes away. It's the same before and after Space.
- Right answer: the screen says that the class will end 25:00 late. NOTES.md has "the screen says how late the class will end", README.md allows 40 columns, and there are rows to spare. A coach gets such a screen by enlarging the font.
- What it did: it showed "Finish by 15:23 · 0 optional rounds d…". With 20 minutes to spare the wording is the same, in yellow instead of red. At 58 columns the line still stops at "will end …", and at 62 at "will end 25:0…". workouts/tuesday.txt, with ten minutes allowed, loses its "8:17 late" in the same way.

**2. The count of dropped rounds includes some that are inside a dropped round.** This is minor, as the right periods are run.
- Input: `work 1m Jog / rounds 1 (optional) / > work 4m Row / rounds 1 (optional) / > rounds 3 (optional) / > > work 1m Finisher`, with a finishing time 5:30 away. Press `r`.
- Right answer: "1 optional round dropped". The list shows the outer Finisher round as dropped, and NOTES.md says that the count "leaves out any that's inside another dropped round".
- What it did: it said "3 optional rounds dropped". Pressing `d` on the outer round then lowered that to 1, though no round's fate changed.

### For the owner to decide
NOTES.md or README.md names each of these, so they look deliberate.
1. **A preferred round can be lost to an ordinary one.** In bug 2's class, prefer the outer Finisher round. It shows "preferred dropped" while Row is kept, though all of the finisher would fit without Row. When a round holds only optional rounds, rule 12 conflicts with "that doesn't prefer the rounds inside it". Should some of it be kept?
2. **`-` does nothing in a plain rest.** In `work 1m Run / rest 1m`, the rest stays at 1:00, while the help still offers "+ / - 15s". So a class that's ready early can't be hurried out of a rest. This is the open question in NOTES.md.
3. **A rest that begins at a key press can be nearly a second short.** In `work 1m Run / rest 5s / work 1m Row`, with `s` at 2.85, the rest took 4.2 real seconds and was recorded as 0:05. The tickets' cases count seconds that way, but rule 2 says "never shorter".
4. **A spaced `#` silently loses stations.** `circuit Bike # 1, Bike # 2, Row` is a circuit of one station, Bike.

The limit on balance, which you've settled, behaves as README.md says. I couldn't try sleep.

### What I tried
All of it was in the built program, on a terminal.
- **Steering:** 120 random workouts of nested rounds and ladders, each with a finishing time and up to 70 seconds of random `+`, `-`, `s`, Enter, pauses and marks. At every second the time to go matched a separate model of the rules, as did each record's Done and Notes columns.
- **Stations:** every move through two circuits, with a waiting group and with a rest that opens a turn.
- **Text:** about 30 odd lines, with emoji, huge counts and near misses of lengths and instructions. `Burpees + 10s` and `Burpees +10S` are taken as names, which the rules allow. Also badly typed finishing times, and five settings of TZ.
- **The record:** four signals, Ctrl-C in a question, closing the terminal, and a hangup or a kill after Ctrl-Z. A record cut short, its folder moved, removed, linked or blocked by a file, and several classes in one minute. A workout that's linked, piped or replaced during the class.
- **Size:** resizing down to 1 by 1 and back, with the list and a question open. Steering 86,000 optional rounds, and optional rounds nested 16 deep, took under half a second.

## 2027-01-06, again, at 808f28c
This looks where the review above didn't. The code is the same, so its two bugs are still open. There are four more: one on a slow disk, and three minor ones. I found no panic, shared station or wrong choice of rounds.

Times are seconds after Space.

### Bugs
**3. On a slow disk the clock freezes at each save, and Enter is counted late or lost.**
- Input: `work up to 30s Row / rest 10s`, with Enter at 10.5, and records on a disk that takes a second to sync. I had no such disk, so I ran the built program under `strace -f --seccomp-bpf -o /dev/null -e trace=fsync -e inject=fsync:delay_enter=1000000`.
- Right answer: the countdown moves each second, Row has 0:10 done, and the rest gains 0:20. Rule 6 gives the rest every second that Enter leaves, and rule 7 has the record say what was really done.
- What it did: the screen stood still from 4.0 to 7.4, and from 9.0 to 12.4. The record has Row 0:12 and "gained 0:18". There was no warning.
- In `work up to 11s Row / work up to 1m Run / rest 10s`, the same Enter did nothing. With no delay, it ended Row at 0:10.
- In `work 11s Row / rest 2s / work 1m Run`, with no keys, the two-second rest was on the screen for 0.6 seconds.
- With two seconds to sync, the screen stood still for 12 seconds. Enter at 5.5 in the first workout gave Row 0:16 and "gained 0:14", for 0:05 and 0:25. With half a second, the countdown was up to 0.9 seconds late.

**4. A record that's moved, with a link left in its place, is never saved again.** This is minor, as it's rare and the screen warns of it.
- Input: `work 1m Row`. At 5.5, rename the record to records/moved.txt, and make its old name a symbolic link to that. Close the terminal at 16.5.
- Right answer: a record with 0:16 done. NOTES.md says that if someone changes the record, "the class saves under the next free name", and that one that's moved away is saved again. Without the link, it is.
- What it did: it showed "Not saved: … access is denied", though the folder could be written to. The only record has 0:04 done. A folder in the record's place also stops the saving. Quitting with `q` does print the record.

**5. The finishing time can be changed after the class has ended, and that rewrites the record.** This is minor, as the table stays right.
- Input: `work 4s Jog / rounds 1 (optional) / > work 5m Row`, with a finishing time a minute away. Press Space and `f`, and wait for FINISHED. The question is still there, so press Enter to be rid of it, and then `q`.
- Right answer: the record keeps the finishing time that the whole class ran under (rule 7). `f` itself does nothing after the end.
- What it did: the saved record lost its line "Finishing time 16:43". It now has Row "dropped" in a class that had no finishing time.

**6. A failed save can push the picked round off the smallest screen.** This is minor.
- Input: `work 1m Row / rounds 1 (optional) / > work 1m Ski` at 40 by 6, with `--records` naming a file. Press Space and `r`, wait for "Not saved", and then press `f`, `9` and Enter.
- Right answer: README.md says that from 40 by 6 up, an open list always shows the picked round.
- What it did: it showed the exercise, the countdown, the refusal, the question and "Not saved", and no round.

### For the owner to decide
1. **Holding `s` cuts one exercise after another.** In `rounds 5 / > work 1m Row`, repeating it for three seconds cut two rounds, and a cut can't be undone. Rule 8 allows that.
2. **Some likely lines are read another way, with no refusal.** The plan does show how each was read.
   - `groups 4` is one group called 4, and `circuit 3` is one station called 3.
   - `circuit Row 1,000m, Ski` has three stations: "Row 1", "000m" and "Ski". Two groups start at the first two.
   - `work 400m Run` lasts 6:40:00, and `rest 1.30m` lasts 1:18.
   - In a ladder, `work 40s (+10s) Ski` doesn't grow, and `work 40s –10s Row`, with an en dash, isn't refused as `-10s` is.
3. **A narrow or short screen hides more than bug 1 says.** At 40 columns the totals lose the time elapsed, and the plan cuts "(dropped)" off a name such as "Water break". At 40 by 6 the help stops before `+`, `-`, `s` and `r`.

### What I tried
All but the last of these were in the built program, on a terminal.
- **Saving:** a slow disk, with SIGTERM or Ctrl-C partway through the first save. Each left one whole record and no stray file.
- **The terminal:** one that stops reading output, where the clock still counted, paused and saved. SIGTERM hadn't ended the program there after six seconds. Also Ctrl-Z in a question and with no job control, and SIGTSTP from outside, which doesn't pause the class.
- **Keys and text:** bursts, a paste and stray control keys. Japanese names, and UTF-16, Latin-1 and a right-to-left mark, which are all three refused.
- **Time and size:** the clocks going forward during a class, and 30 groups, each of which got to see its move. Memory grew by under half a megabyte in three minutes, even with 86,400 periods.
- **In tests that I didn't commit:** a day's workout trimmed to 11:30:00 and run past midnight, and sleep, as eight minutes that only the wall clock counts. Both ended in time.
