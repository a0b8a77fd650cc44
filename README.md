# Workout Interval Clock

This is a timer for a coach who leads an exercise class. You write the workout in a text file, and the clock fills the terminal with a countdown that the class can read from across the room. It names the exercise, and tells each group which station to go to next. If you start late, you give it a finishing time, and it drops optional rounds so that you end on time. It saves a record of what the class really did.

## A first class
The workout in workouts/short.txt takes six minutes, and its second round is optional.

    title Short circuit
    groups Red, Blue

    work 1m Warm-up
    rounds 2 (last 1 optional)
      circuit Rower, Bike
        work 45s
        rest 15s
    work 1m Stretch

Build the program and open the workout.

    stet build
    tmp/main workouts/short.txt

The screen lists the plan. Say that you're late: it's 18:10:20, and you have to be out by 18:15. To follow along, use the time five minutes after the one at the top right of the screen.

1. Press `f`, type `18:15` and press Enter. The plan shows the second round as dropped, and this line appears below it. The time to spare depends on your clock's seconds.

       Finish by 18:15 · 1 optional round dropped · 0:40 to spare

2. Press Space to start, before the time to spare runs out. The clock counts down each period, and a bell rings as it ends. During the warm-up, the screen sends Red to the rower and Blue to the bike.
3. After four minutes the screen says FINISHED. Press `q`, and the program prints where it saved the record.

Apart from its date and times of day, your record in `records/` will be this one.

    Short circuit
    Started 2027-03-01 18:10:20 UTC
    Finishing time 18:15
    Finished
    Work 3:30 + rest 0:30 + paused 0:00 = 4:00 elapsed

      At  Period    Planned  Done  Paused  Rounds                Notes
    0:00  Warm-up      1:00  1:00
    1:00  Stations     0:45  0:45          Round 1/2 · Turn 1/2  Red: Rower, Blue: Bike
    1:45  Rest         0:15  0:15          Round 1/2 · Turn 1/2
    2:00  Stations     0:45  0:45          Round 1/2 · Turn 2/2  Red: Bike, Blue: Rower
    2:45  Rest         0:15  0:15          Round 1/2 · Turn 2/2
          Stations     0:45     -          Round 2/2 · Turn 1/2  dropped
          Rest         0:15     -          Round 2/2 · Turn 1/2  dropped
          Stations     0:45     -          Round 2/2 · Turn 2/2  dropped
          Rest         0:15     -          Round 2/2 · Turn 2/2  dropped
    3:00  Stretch      1:00  1:00

## Running a class

| Key | What it does |
|-|-|
| Space | It starts, pauses and resumes the class. Before the start, the arrows scroll the plan. |
| Enter | It ends work that was written with `up to`. The following rest gains what's left of the work's written length, or what the countdown shows if that's less. |
| s | It cuts any work short, and the rest gains nothing. |
| + | It adds 15 seconds to the work or rest that's under way. |
| - | It takes 15 seconds off, or fewer so as to leave three on the countdown. A rest never gets shorter than it was written, so it only loses seconds that were added or gained. |
| f | It asks for a finishing time on the 24-hour clock, such as 18:45. A blank answer takes the finishing time away. |
| r | It lists the optional rounds that are still ahead. Escape or `r` closes the list. |
| q | It quits, and asks first if the class is still going. |

Enter and `s` do nothing until a period has run for two seconds, so that a late press can't end the next one. `s`, `+` and `-` work even while the class is paused.

Before the start, if the first work that will be run is in a circuit, each group's station for it is shown below the plan, or `wait`. That changes as rounds are dropped or brought back.

### Ending on time
To meet a finishing time, the clock drops whole optional rounds that haven't begun. It first keeps each round that counts as preferred, with the optional rounds around it, if there's time for them together. Then it keeps each other round that there's time for. Both go in written order, so a short round may be kept after a long one is dropped.

The clock chooses again as the class goes on. Waiting to start, pausing or adding time may drop more rounds. A cut, time that's taken off or a later finishing time may bring back those that the class hasn't passed. If the required rounds alone don't fit, they're run in full, and the screen says how late you'll be.

### Choosing the rounds yourself
The list that `r` opens shows each round's label, its first period's name, its whole written length, your mark and whether it's kept. The clock runs on while it's open, and the other keys still work.

| Key | What it does |
|-|-|
| Up, Down | They move the pick. If the picked round begins or is passed, nothing is picked until you press one. |
| d | It marks the round to drop, with all that's inside it, even with no finishing time. |
| p | It marks the round as preferred. If that holds nothing but optional rounds, those count as preferred too, and so on down. If it has a period of its own, they don't. |
| u | It takes the mark away. |

### The record
Each class's record is a text file in `records/`, or in the folder that `--records FOLDER` names. Its Planned column is always as you wrote it, and the workout's file never changes. A period's notes say what you changed, as in "added 0:30; cut 0:12", "shortened 0:15" or "dropped by coach". Only the net change from `+` and `-` is noted.

A slow disk doesn't hold up the clock, but a quit or a signal waits for the last save, however long that takes. If a save fails, the screen says "Not saved", and the clock runs on and tries again. If the last save fails, the program prints the record and exits with 1.

### Small screens
The smallest screen is 40 columns by 6 rows. From there up, a running or paused class always shows the exercise, any question and the countdown, which is plain text if need be. An open list's picked round comes next, if a row is left for it. Other lines give way, and the groups' moves outlast the totals. The line about the finishing time is worded to fit, so that the time and how late or early you'll end aren't cut off.

## Writing a workout
A workout has one instruction on each line. There's a longer example, with a ladder, in workouts/tuesday.txt.

| Line | What it means |
|-|-|
| `title NAME`, then `groups A, B` | These go at the top, and either can be left out. |
| `work 1m30s NAME`, `rest 20s NAME` | Each is one period. The name can be left out. |
| `work up to 45s NAME` | This work ends at Enter, or else after 45 seconds. |
| `rounds 4` | The lines that are indented below it are run four times. They can have rounds of their own. |
| `ladder 4` | This is like `rounds 4`, and a period such as `work 20s +10s` grows at each rung. |
| `rounds 4 (last 2 optional)`, `ladder 4 (optional)` | The last two, or all of them, may be dropped. |
| `circuit A, B, C` | The lines below it are repeated until each group has been to each station. The groups start at different stations and all move on together, and any spare groups wait their turn. |
| `# …` | This is a comment. It can also end any line, if the `#` is a word by itself, so `Drill #2` is a name. |

A mistake is refused with its line number. These are refused too, since they would do nothing as names:
- A period's name can't have a word such as `+10s` or `-10s`, as in `work 20s Burpees +10s`.
- A period's name can't be only digits, as in `rest 1m 30`.
- A `work`, `rest` or `circuit` line can't have `(optional)` or `(last 2 optional)`, in any case of letters.

The clock can't tell `work 1m 30 Plank` from `work 1m 10 Squats`, so both last a minute. For a minute and a half, write `1m30s`.

## Limits
- **Sleep.** Time for which the computer sleeps may not count as elapsed, and the period then carries on where it was. The finishing time still applies.
- **Balance.** Trimming only goes by your marks and the order of the rounds. If all of a turn's work is optional, the groups may miss a station. If all of a round's work is, its rest may be run alone.
- **Changing the record during a save.** An edit or a link that comes in the instant between a save's last look and its rename is replaced.
- **Lines that are read another way.** `m` means minutes, so `work 400m Run` lasts 6:40:00. Every comma parts two names, even in `Row 1,000m`. A spaced `#` begins a comment, even in `Bike # 1`. `groups 4` is one group. `(+10s)`, and `–10s` with an en dash, are just names.
- **The count of dropped rounds.** When trimming takes all of a round that holds only optional rounds, the count has those inside it, so it can say 3 where you'd expect 1.
- **Narrow screens.** An exercise's name that's wider than the screen is cut short. At 40 columns, the time elapsed and the plan's "(dropped)" can be cut off. At 40 by 6, so is most of the help.
- **Six rows.** A failed save together with a refused finishing time leaves no row for the picked round.
- **Invisible characters.** Names that differ only by one count as different, so two stations or groups can look the same.

## What's proved
The compiler proves the rules in this section, where a test could only try some cases.

The proofs start from the workout once its file has been read, and from the times that the computer's clocks give. They don't rule out a crash.

They count whole seconds from the start of the class, and the second in which a key is pressed goes to what follows it. So by a stopwatch, a rest that begins at Enter or `s` can be up to a second shorter than it's counted, and so can the three seconds that `-` leaves.

**The plan**
- It has the periods that were written, in order, each with its name, its length on that rung and its turn of a circuit. Its optional rounds are exactly those that were written as optional.
- A period that's in no optional round is never dropped. Any other is skipped only along with the whole of an optional round, none of which has been run. The clock doesn't finish until it has run every period that isn't dropped, in order and once each.
- A round that's marked to drop is never run, and nor is anything inside it.
- A rest that the clock has finished lasted for its written length, plus what it gained and what was added, less what was taken off. That's never less than its written length.
- What Enter leaves of a period's written length, or of its countdown if that's less, goes to the next rest that's run, if there is one. Seconds that were cut or taken off don't, and nor do unused added ones.
- Adding time makes the period that's under way 15 seconds longer. A cut ends only work, and notes what was left on the countdown. Neither resumes a paused clock.
- Taking time off makes the period that's under way 15 seconds shorter, unless it stops at three seconds on the countdown or at a rest's written length. With three or fewer showing, it changes nothing. It never ends a period, changes what a later rest is owed or resumes a paused clock.
- No period is ended early before it has run for two seconds, as the record's Done column counts them. A request to end it sooner changes nothing.

**The finishing time**
- The time to go is how long the class will take with the rounds that are now kept, whatever has been added, taken off, cut or marked. While those stay the same, it falls by one with each second that the clock runs, and reaches zero as the class ends. That they do stay the same while the class runs untouched is only tested.
- The time to go fits the whole seconds that are left until the finishing time, or else every optional round that hasn't begun is dropped. With no finishing time, nothing that's still ahead is dropped unless it's in a round that's marked to drop. Both hold at each update of the clock, and straight after a cut, a mark, or time that's added or taken off.
- Apart from what you mark to drop, no round is dropped that would fit in the time that trimming is given, even one that would fit only without the optional rounds inside it. That trimming is given all of the time until the finishing time is only tested.
- A round that counts as preferred is dropped only if it's inside one that's marked to drop, or if it wouldn't fit even without the ordinary rounds ahead, which are those that neither count as preferred nor are around one that does. That includes the rounds that a preference is passed down to, even once the marked round has begun.

**Stations**
- In any turn of a circuit, no two groups have the same station, and over the circuit the plan gives each group every station. Dropping optional rounds inside a circuit can still cost a group a station.
- In the list of moves that the screen is drawn from, no two groups are at one station, or will be once they've moved or stayed as they're told. That list has each group's own station during a circuit's work, and points it to its own station in the turn that's coming.
- Before the start, that list points each group to its own station for the first work that isn't dropped, and is empty if that work isn't in a circuit.
- The record's note on a circuit's work has each group's own station, and no station twice.

**Seconds**
- Work, rest and paused seconds add up exactly to the time elapsed. At each update until the class ends, that's the whole seconds that have passed since the start, which may leave out time for which the computer was asleep.
- Each second counts as paused if the clock was paused, and otherwise as work or rest according to its period. It never moves to another heading.

**The record**
- Its table has a row for each period that was reached, with the period's name, and either the seconds spent on it or the word "dropped". It says "dropped by coach" for just those that are in a round that's marked to drop.
- The finishing time, which the record's heading gives, can't be changed once the class has ended.
- The only file that a class ever replaces is the one whose name it took when that name was free.
- The code that runs the countdown, the bell and the keys uses no file. That it keeps time while another thread saves is only tested.

## What's only tested
These have tests, but no proof.
- The workout's file is read correctly. That includes seeing which lines are in which round, leaving out comments, and refusing names that look like instructions and stations whose names could be confused.
- A finishing time and the computer's clocks are read correctly, and the clock is updated often enough.
- Each key does what it should, the bell rings, and a question closes when the class ends.
- Rounds are tried in written order, which settles a contest between two preferred rounds or two others. A later finishing time, a cut or time taken off brings them back.
- The list has the right rounds, with the right one picked. Dropped rounds are counted as the limits above say.
- The screen is drawn correctly, including the digits, the words for each move, the labels such as "Round 2/3", the stations before the start and what stays on a small screen. Only the arithmetic that shares out its rows is proved.
- Seconds are written correctly as M:SS. So are the record's heading, its notes on what was gained, added, shortened and cut, its other columns and its layout.
- The record does get saved: every few seconds, at a quit or a signal, beside another class, in order on a slow disk, and whole or not at all if the disk or the power fails.
- A class stops replacing its file once someone else has changed it, or put a link or a folder in its place.

## What's checked as it runs
Indexes and sums are checked, as is that a group and a turn belong to their circuit. Only a bug could fail one of those checks.
