# Workout Interval Clock

A large exercise timer for the terminal. It expands nested rounds and ladders, staggers groups across stations, drops optional rounds to fit the time left, and saves what was actually done.

    stet build
    tmp/main workouts/tuesday.txt

| Key | What it does |
|-|-|
| Space | Starts, pauses and resumes. Before the start, the arrows scroll the plan |
| Enter | Ends an `up to` period, and gives the following rest what's left of its written length, or what the countdown shows if that's less. It does nothing until the period has run for two seconds |
| + | Adds 15 seconds to the work or rest that's under way, even while paused |
| - | Takes 15 seconds off it, even while paused, or fewer so as to leave three on the countdown. A rest never gets shorter than it was written, so it only loses seconds that were added or gained |
| s | Cuts any work short, even while paused, and gives the rest nothing. It too waits for two seconds |
| r | Lists the optional rounds that are still ahead. Escape or `r` closes the list |
| f | Asks for a finishing time, such as 18:45. A blank answer takes it away |
| q | Quits, and asks first if the class is still going |

Before the start, if the first work that will be run is in a circuit, each group's station for it is shown below the plan, or `wait`. That follows the finishing time and your marks, as rounds are dropped or brought back.

The smallest screen is 40 columns by 6 rows. From there up, a running or paused class always shows its countdown, as plain text if need be, the exercise and any question. An open list's picked round comes next, if a row is left for it. Other lines give way, and the groups' moves outlast the totals. An exercise's name that's wider than the screen is cut short, but the finishing time and how late or early the class will end are not.

Each class's record is a text file in `records/`, or in the folder that `--records FOLDER` names. Planned is always as written. A period's notes say what you changed, as in "added 0:30; cut 0:12", "shortened 0:15" or "dropped by coach". Only the net change from `+` and `-` is noted. The workout's file never changes. A slow disk doesn't hold up the clock, but a quit or a signal waits for the last save, however long that takes.

## Choosing the rounds
The list shows each round's label, its first period's name, its whole written length, your mark and whether it's kept. The clock runs on while it's open, and the other keys still work.

| Key | What it does |
|-|-|
| Up, Down | Moves the pick. If the picked round begins or is passed, nothing is picked until you press one |
| d | Marks the round to drop, with all that's inside it, even with no finishing time |
| p | Marks it preferred. If it holds nothing but optional rounds, those count as preferred too, and so on down. If it has a period of its own, they don't |
| u | Unmarks it |

To meet a finishing time, the clock first keeps each round that counts as preferred, with the optional rounds around it, if there's time for them together. Then it keeps each other round that there's time for. Both go in written order.

## Writing a workout

    title Tuesday circuits
    groups Red, Blue, Green, Gold

    work 3m Warm-up jog
    rest 30s

    # Everyone visits each station, for two sets.
    rounds 2 (last 1 optional)
      circuit Rower, Kettlebells, Box jumps, Ropes
        rounds 2
          work 30s
          rest 15s
      rest 1m Water break

    ladder 5 (last 2 optional)
      work 20s +10s Burpees
      work up to 45s Shuttle run
      rest 20s

    work 3m Stretch

| Line | What it means |
|-|-|
| `title NAME`, then `groups A, B` | These go at the top, and either can be left out |
| `work 1m30s NAME`, `rest 20s NAME` | A period. The name can be left out |
| `work up to 45s NAME` | Work that ends at Enter, or else after 45 seconds |
| `rounds 4` | Repeats the lines that are indented below it |
| `ladder 4` | The same, and a period such as `work 20s +10s` grows at each rung |
| `rounds 4 (last 2 optional)`, `ladder 4 (optional)` | The last two, or all of them, may be dropped |
| `circuit A, B, C` | Repeats the lines below it until each group has been to each station |
| `# …` | A comment. It can also end any line, if the `#` is a word by itself, so `Drill #2` is a name |

A mistake is refused with its line number. That includes these, which would do nothing as names:
- A word such as `+10s` or `-10s` in a period's name, as in `work 20s Burpees +10s`.
- A period's name that's only digits, as in `rest 1m 30`.
- `(optional)` or `(last 2 optional)`, in any case of letters, on a `work`, `rest` or `circuit` line.

The clock can't tell `work 1m 30 Plank` from `work 1m 10 Squats`, so both last a minute. For a minute and a half, write `1m30s`.

## Limits
- **Sleep.** Time for which the computer sleeps may not count as elapsed, and the period then carries on where it was. The finishing time still applies.
- **Balance.** Trimming only goes by your marks and the order of the rounds. If all of a turn's work is optional, the groups may miss a station. If all of a round's work is, its rest may be run alone.
- **Changing the record during a save.** An edit or a link that comes in the instant between a save's last look and its rename is replaced.
- **Lines that are read another way.** `m` means minutes, so `work 400m Run` lasts 6:40:00. Every comma parts two names, even in `Row 1,000m`. A spaced `#` begins a comment, even in `Bike # 1`. `groups 4` is one group. `(+10s)`, and `–10s` with an en dash, are just names.
- **The count of dropped rounds.** When trimming takes all of a round that holds only optional rounds, the count has those inside it, so it can say 3 where you'd expect 1.
- **Narrow screens.** At 40 columns, the time elapsed and the plan's "(dropped)" can be cut off. At 40 by 6, so is most of the help.
- **Six rows.** A failed save together with a refused finishing time leaves no row for the picked round.
- **Invisible characters.** Names that differ only by one count as different, so two stations or groups can look the same.

## What's proved
The proofs start from the workout once its file has been read, and from the times that the computer's clocks give. They don't rule out a crash.

They count whole seconds from the start of the class, and the second in which a key is pressed goes to what follows it. So by a stopwatch, a rest that begins at Enter or `s` can be up to a second shorter than it's counted, and so can the three seconds that `-` leaves.

**The plan**
- It has the periods that were written, in order, each with its name, its length on that rung and its turn of a circuit. Its optional rounds are exactly those that were written as optional.
- A period that's in no optional round is never dropped. Any other is skipped only along with the whole of an optional round, none of which has been run. The clock doesn't finish until it has run every period that isn't dropped, in order and once each.
- A round that's marked to drop is never run, and nor is anything inside it.
- A rest that the clock has finished lasted for its written length, plus what it gained and what was added, less what was taken off. That's never less than its written length.
- What Enter leaves of a period's written length, or of its countdown if that's less, goes to the next rest that's run, if there is one. Seconds that were cut or taken off don't, and nor do unused added ones.
- Adding time makes the period that's under way 15 seconds longer. A cut ends only work, and notes what was left on the countdown. Neither resumes a paused clock.
- Taking time off makes the period that's under way 15 seconds shorter, unless it stops at three seconds on the countdown or at a rest's written length. With three or fewer showing, it changes nothing. It never ends a period, changes what a later rest is owed or resumes a paused clock.
- No period is ended early before it has run for two seconds, as the record's Done column counts them. A request to end it sooner changes nothing.

**The finishing time**
- The time to go is how long the class will take with the rounds that are now kept, whatever has been added, taken off, cut or marked. While those stay the same, it falls by one with each second that the clock runs, and reaches zero as the class ends. That they do stay the same while the class runs untouched is only tested.
- The time to go fits the whole seconds that are left until the finishing time, or else every optional round that hasn't begun is dropped. With no finishing time, nothing that's still ahead is dropped unless it's in a round that's marked to drop. Both hold at each update of the clock, and straight after a cut, a mark, or time that's added or taken off.
- Apart from what you mark to drop, no round is dropped that would fit in the time that trimming is given, even one that would fit only without the optional rounds inside it. That trimming is given all of the time until the finishing time is only tested.
- A round that counts as preferred is dropped only if it's inside one that's marked to drop, or if it wouldn't fit even without the ordinary rounds ahead, which are those that neither count as preferred nor are around one that does. That includes the rounds that a preference is passed down to, even once the marked round has begun.

**Stations**
- In any turn of a circuit, no two groups have the same station, and over the circuit the plan gives each group every station. Dropping optional rounds inside a circuit can still cost a group a station.
- In the list of moves that the screen is drawn from, no two groups are at one station, or will be once they've moved or stayed as they're told. That list has each group's own station during a circuit's work, and points it to its own station in the turn that's coming.
- Before the start, that list points each group to its own station for the first work that isn't dropped, and is empty if that work isn't in a circuit.
- The record's note on a circuit's work has each group's own station, and no station twice.

**Seconds**
- Work, rest and paused seconds add up exactly to the time elapsed. At each update until the class ends, that's the whole seconds that have passed since the start, which may leave out time for which the computer was asleep.
- Each second counts as paused if the clock was paused, and otherwise as work or rest according to its period. It never moves to another heading.

**The record**
- Its table has a row for each period that was reached, with the period's name, and either the seconds spent on it or the word "dropped". It says "dropped by coach" for just those that are in a round that's marked to drop.
- The finishing time, which the record's heading gives, can't be changed once the class has ended.
- The only file that a class ever replaces is the one whose name it took when that name was free.
- The code that runs the countdown, the bell and the keys uses no file. That it keeps time while another thread saves is only tested.

## What's only tested
- Reading the file, which includes seeing which lines are in which round, leaving out comments, and refusing names that look like instructions and stations whose names could be confused.
- Reading a finishing time, reading the computer's clocks, updating often enough, what each key does, and that a question closes when the class ends.
- That rounds are tried in written order, which settles a contest between two preferred rounds or two others. That a later finishing time, a cut or time taken off brings them back.
- The list of rounds, which of them is picked, and the count of those that are dropped.
- All that the screen draws, including the digits, the words for each move and the labels such as "Round 2/3". That includes the stations before the start, and what stays on a small screen. Only the arithmetic that shares out its rows is proved.
- Writing seconds as M:SS, the record's heading, its notes on what was gained, added, shortened and cut, its other columns and its layout.
- That the record does get saved: every few seconds, at a quit or a signal, beside another class, in order on a slow disk, and whole or not at all if the disk or the power fails.
- That a class stops replacing its file once someone else has changed it, or put a link or a folder in its place.

## What's checked as it runs
Indexes and sums are checked, as is that a group and a turn belong to their circuit. Only a bug could fail one of those checks.
