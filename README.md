# Workout Interval Clock

A large exercise timer for the terminal. It expands nested rounds and ladders, staggers groups across stations, drops optional rounds to fit the time left, and saves what was actually done.

    stet build
    tmp/main workouts/tuesday.txt

| Key | What it does |
|-|-|
| Space | Starts, pauses and resumes. Before the start, the arrows scroll the plan |
| Enter | Ends an `up to` period, and gives its unused seconds to the following rest |
| f | Asks for a finishing time, such as 18:45. A blank answer takes it away |
| q | Quits, and asks first if the class is still going |

Each class's record is a text file in `records/`, or in the folder that `--records FOLDER` names.

## Writing a workout

    title Tuesday circuits
    groups Red, Blue, Green, Gold

    work 3m Warm-up jog
    rest 30s

    # Everyone visits each station, for two sets.
    rounds 2 (last 1 optional)
      circuit Rower, Kettlebells, Box jumps, Ropes
        rounds 2
          work 30s
          rest 15s
      rest 1m Water break

    ladder 5 (last 2 optional)
      work 20s +10s Burpees
      work up to 45s Shuttle run
      rest 20s

    work 3m Stretch

| Line | What it means |
|-|-|
| `title NAME`, then `groups A, B` | These go at the top, and either can be left out |
| `work 1m30s NAME`, `rest 20s NAME` | A period. The name can be left out |
| `work up to 45s NAME` | Work that ends at Enter, or else after 45 seconds |
| `rounds 4` | Repeats the lines that are indented below it |
| `ladder 4` | The same, and a period such as `work 20s +10s` grows at each rung |
| `rounds 4 (last 2 optional)`, `ladder 4 (optional)` | The last two, or all of them, may be dropped |
| `circuit A, B, C` | Repeats the lines below it until each group has been to each station |
| `# …` | A comment |

## What's proved
- A period is skipped only along with the whole of an optional round, none of which has been run. The clock doesn't finish until it has run all the others.
- A rest that the clock has finished lasted for at least its planned length. Each second that's saved by ending work early goes to the next rest that's run, if there is one.
- The rounds that are chosen for dropping make the remaining periods fit the seconds available, if dropping every round that may go would.
- In any turn of a circuit, no two groups have the same station, and over the circuit each group gets every station.
- Work, rest and paused seconds add up exactly to the seconds that the clock has counted.

## What's only tested
The proofs start from the expanded list of periods. Reading the file and expanding it, which includes finding each optional round's periods, are only tested. So are counting seconds from the computer's clock, turning a finishing time into the seconds available, dropping no round that there's time for, all that the screen shows, and writing and saving the record.
