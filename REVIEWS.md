# Reviews

## 2027-01-06, at 1cf605a
There are two bugs, both in the line about the finishing time. I found no wrong time or station, no lost record and no panic.

In a workout, ` / ` separates lines, and `>` stands for one indent.

### Bugs
**1. A narrow screen doesn't say that the class will end late.**
- Input: `work 30m Run`, at 40 by 24, with a finishing time five minutes away. It's the same before and after Space.
- Right answer: the screen says that the class will end 25:00 late. NOTES.md has "the screen says how late the class will end", README.md allows 40 columns, and there are rows to spare. A coach gets such a screen by enlarging the font.
- What it did: it showed "Finish by 15:23 · 0 optional rounds d…". With 20 minutes to spare the wording is the same, in yellow instead of red. At 58 columns the line still stops at "will end …", and at 62 at "will end 25:0…". workouts/tuesday.txt, with ten minutes allowed, loses its "8:17 late" in the same way.

**2. The count of dropped rounds includes some that are inside a dropped round.** This is minor, as the right periods are run.
- Input: `work 1m Jog / rounds 1 (optional) / > work 4m Row / rounds 1 (optional) / > rounds 3 (optional) / > > work 1m Finisher`, with a finishing time 5:30 away. Press `r`.
- Right answer: "1 optional round dropped". The list shows the outer Finisher round as dropped, and NOTES.md says that the count "leaves out any that's inside another dropped round".
- What it did: it said "3 optional rounds dropped". Pressing `d` on the outer round then lowered that to 1, though no round's fate changed.

### For the owner to decide
NOTES.md or README.md names each of these, so they look deliberate.
1. **A preferred round can be lost to an ordinary one.** In bug 2's class, prefer the outer Finisher round. It shows "preferred dropped" while Row is kept, though all of the finisher would fit without Row. When a round holds only optional rounds, rule 12 conflicts with "that doesn't prefer the rounds inside it". Should some of it be kept?
2. **`-` does nothing in a plain rest.** In `work 1m Run / rest 1m`, the rest stays at 1:00, while the help still offers "+ / - 15s". So a class that's ready early can't be hurried out of a rest. This is the open question in NOTES.md.
3. **A rest that begins at a key press can be nearly a second short.** In `work 1m Run / rest 5s / work 1m Row`, with `s` at 2.85, the rest took 4.2 real seconds and was recorded as 0:05. The tickets' cases count seconds that way, but rule 2 says "never shorter".
4. **A spaced `#` silently loses stations.** `circuit Bike # 1, Bike # 2, Row` is a circuit of one station, Bike.

The limit on balance, which you've settled, behaves as README.md says. I couldn't try sleep.

### What I tried
All of it was in the built program, on a terminal.
- **Steering:** 120 random workouts of nested rounds and ladders, each with a finishing time and up to 70 seconds of random `+`, `-`, `s`, Enter, pauses and marks. At every second the time to go matched a separate model of the rules, as did each record's Done and Notes columns.
- **Stations:** every move through two circuits, with a waiting group and with a rest that opens a turn.
- **Text:** about 30 odd lines, with emoji, huge counts and near misses of lengths and instructions. `Burpees + 10s` and `Burpees +10S` are taken as names, which the rules allow. Also badly typed finishing times, and five settings of TZ.
- **The record:** four signals, Ctrl-C in a question, closing the terminal, and a hangup or a kill after Ctrl-Z. A record cut short, its folder moved, removed, linked or blocked by a file, and several classes in one minute. A workout that's linked, piped or replaced during the class.
- **Size:** resizing down to 1 by 1 and back, with the list and a question open. Steering 86,000 optional rounds, and optional rounds nested 16 deep, took under half a second.
