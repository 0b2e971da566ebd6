import ./fixtures { aviary, birds }
import ./progress { Seconds }

const owls = Booking { id: 1, team: "Owls", hunt: "Spring Hunt" }

fn three_puzzles() -> Playtest {
  Playtest.begin(owls, [aviary(), aviary(), aviary()], 1000) else panic("there are puzzles")
}

fn clocks(playtest: Playtest) -> List<Seconds> { playtest.attempts.map(it => it.elapsed) }

expect Playtest.begin(owls, [], 0) is none

test "breaks and other puzzles don't move a puzzle's clock" {
  var playtest = three_puzzles()
  playtest.turn_to(0, true, 1100)
  playtest.turn_to(2, true, 1130)
  playtest.turn_to(2, false, 1630)
  playtest.turn_to(0, true, 5000)
  playtest.record(:tick(birds), 5007)
  expect clocks(playtest) == [37, 0, 500]
  expect playtest.attempts.map(it => it.reached.get(birds) else -1) == [37, -1, -1]
}

test "a solved puzzle's clock stops, and can't be started" {
  var playtest = three_puzzles()
  playtest.turn_to(2, true, 1000)
  playtest.record(:solve, 1060)
  playtest.turn_to(2, true, 1100)
  playtest.catch_up(2000)
  expect clocks(playtest) == [0, 0, 60]
  expect playtest.next_unsolved() == 0
}

test "setting the device's clock back loses no time that was counted" {
  var playtest = three_puzzles()
  playtest.turn_to(0, true, 1000)
  playtest.catch_up(1060)
  playtest.catch_up(400)
  playtest.catch_up(405)
  expect clocks(playtest) == [65, 0, 0]
}

test "a forgotten break comes off the puzzle that the team is on" {
  var playtest = three_puzzles()
  playtest.turn_to(0, true, 1000)
  playtest.turn_to(1, true, 1400)
  playtest.wind_back(5, 2000)
  expect clocks(playtest) == [400, 300, 0]
  expect clocks(playtest.as_of(2010)) == [400, 310, 0]
}
