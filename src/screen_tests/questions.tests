// The questions that q and f ask, and what becomes of them when the class ends.
import ../record
import ./gym { down, escape, open, started }
import ./workouts { five_rounds }

test "q asks before it ends a class" {
  var gym = started("work 10m")
  gym.press("q{each("n", escape)}")
  gym.press("y")
  expect not gym.terminal.has_quit()
  gym.press("qy")
  expect gym.terminal.has_quit()
}

test "f asks more briefly if there'd be no room for the answer" {
  (columns, question) =
    each((50, "Finish by (HH:MM, or blank for no limit):"), (49, "Finish by (HH:MM, or blank):"))
  var gym = open("work 30m Run")
  gym.terminal.resize((columns, 24))
  gym.press("f")
  expect gym.shows(question)
}

test "a time that's refused leaves the finishing time as it was" {
  var gym = started(five_rounds)
  gym.press("f18:04\rf6:03\r")
  expect gym.shows("That time has passed")
  gym.press(escape)
  expect gym.shows("Finish by 18:04") and gym.shows("pause")
}

test "+, -, s and the list's keys don't act in a question, and Escape closes only the question" {
  var gym = started("work 1m Jog\nrounds 2 (optional)\n work 1m Row")
  gym.press_at(3s, each("", "r", "rp"))
  before = gym.screen()
  gym.press("{each("q", "f")}{each("+", "-", "s", "r", "d", "p", "u", down)}")
  gym.press(escape)
  expect gym.screen() == before
}

const short_jog = "work 4s Jog\nrounds 1 (optional)\n work 5m Row"

test "a question closes when the class ends, and Enter then leaves the finishing time" {
  var gym = open(short_jog)
  gym.finish_in(1m)
  gym.press(" ")
  gym.press_at(1500ms, each("f", "q"))
  gym.wait(3s)
  expect gym.shows("FINISHED") and not gym.shows("Finish by") and not gym.shows("End the class")
  gym.press("\rq")
  expect gym.terminal.has_quit() and gym.has_recorded("Finishing time 19:00")
  expect gym.has_recorded("Row 5:00 - Round 1/1 dropped")
}

test "an answer that's a moment too late leaves the finishing time" {
  var gym = open(short_jog)
  gym.finish_in(1m)
  gym.press(" f{each("", "19:30")}")
  gym.now.steady += 4s
  gym.press("\r")
  expect gym.shows("FINISHED") and gym.has_recorded("Finishing time 19:00")
}

test "once a class has ended, nothing is asked and no key changes its record" (
  before: List<u8>,
  after: List<u8>,
) {
  var gym = open(short_jog)
  gym.finish_in(1m)
  gym.press(" ")
  keys = ["f", "q", "r", "d", "p", "u", "+", "-", "s", "n", "19:30", "\r", escape, down]
  for choice in before.first_items(4) { gym.press(keys[choice % keys.size]) }
  gym.wait(10m)
  ended = record.text(gym.state)
  for choice in after.first_items(8) {
    expect gym.shows("FINISHED") and gym.screen().trim_end().ends_with("q quit")
    gym.press(keys[choice % keys.size])
    gym.wait(1s)
    expect record.text(gym.state) == ended
  }
}
