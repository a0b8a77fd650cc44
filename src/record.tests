import zone
import ./app { Now }
import ./helpers { plan_of }

const class_text = """
  title Late start
  groups Red, Blue
  rounds 2 (last 1 optional)
    work up to 1m Run
    rest 20s
  circuit Rower
    work 30s
  """

fn Now.plus(self, time: Duration) -> Now { Now { wall: @wall + time, steady: @steady + time } }

// The class has to end by 18:03. It finishes its run 15 seconds early, and then pauses for 10.
fn record_after(time: Duration) -> Text {
  start = Now { wall: Moment.epoch() + 18h, steady: Clock.monotonic() }
  var state = App.new(plan_of(class_text), zone.Zone.new_utc())
  state.typed_time = "18:03"
  state.enter_finish(start)
  state.begin(start)
  state.end_early(start.plus(45s))
  state.set_paused(true, start.plus(50s))
  state.set_paused(false, start.plus(60s))
  state.catch_up(start.plus(time))
  text(state)
}

test "the record has what was done, what was dropped and who was where" {
  expect record_after(1h) == """
    Late start
    Started 1970-01-01 18:00:00 UTC
    Finishing time 18:03
    Finished
    Work 1:45 + rest 0:35 + paused 0:10 = 2:30 elapsed

      At  Period       Planned  Done  Paused  Rounds     Notes
    0:00  Run       up to 1:00  0:45          Round 1/2
    0:45  Rest            0:20  0:35    0:10  Round 1/2  gained 0:15
          Run       up to 1:00     -          Round 2/2  dropped
          Rest            0:20     -          Round 2/2  dropped
    1:30  Stations        0:30  0:30          Turn 1/2   Red: Rower, Blue: waited
    2:00  Stations        0:30  0:30          Turn 2/2   Red: waited, Blue: Rower

    """
}

test "a class that's stopped is recorded only as far as it got" {
  record = record_after(97s)
  expect record.contains("Stopped with 0:53 to go\nWork 0:52 + rest 0:35 + paused 0:10 = 1:37")
  expect record.ends_with("0:30  0:07          Turn 1/2   Red: Rower, Blue: waited\n")
}

test "a class isn't recorded as finished until its last second" {
  expect record_after(149s).contains("\nStopped with 0:01 to go\n")
  expect record_after(150s).contains("\nFinished\n")
}
