// Two tabs each do generated things to the same tests. Here a test is known by its team's name,
// which no other has, so none of this goes by ids.
import ./fixtures { aviary }
import ./playtest { Booking }

type Position = Int where 0 <= it <= 2
type Step = begin | note | finish | reopen(Position) | delete(Position)
type Steps = List<Step> where it.size <= 5

fn after(take tests: Playtests, steps: [Step], tab: Str) -> Playtests {
  for step in steps {
    match step {
      :begin => if tests.under_way is none {
        tests.begun += 1
        booking = Booking { id: tests.begun, team: "{tab} {tests.begun}", hunt: "Spring Hunt" }
        tests.under_way = Playtest.begin(booking, [aviary()], 1000)
      }
      :note => if edit tests.under_way is some(playtest) { playtest.record(:note(tab), 1000) }
      :finish => if tests.under_way.take() is some(playtest) { tests.finished.push(playtest) }
      :reopen(at) => if tests.under_way is none and at < tests.finished.size {
        tests.under_way = tests.finished.remove(at)
      }
      :delete(at) => if at < tests.finished.size { _ = tests.finished.remove(at) }
    }
  }

  tests
}

fn all_of(tests: Playtests) -> List<Playtest> {
  if tests.under_way is some(playtest) { tests.finished + [playtest] } else { tests.finished }
}

data Summary { notes: List<Text>, is_under_way: Bool }

fn summary(tests: Playtests, team: Str) -> Summary? {
  playtest = try all_of(tests).first_where(it => it.booking.team == team)
  Summary {
    notes: playtest.attempt().notes.map(it => it.text),
    is_under_way: tests.under_way == playtest,
  }
}

test "a test is lost only if a tab deleted it, or the moderator chose against it" (
  earlier: Steps,
  my_steps: Steps,
  their_steps: Steps,
  side: Side,
) {
  base = after(Playtests {}, [Step.begin, :finish, :begin, :finish].list() + earlier, "Base")
  (mine, theirs) = (after(base, my_steps, "Mine"), after(base, their_steps, "Theirs"))
  fork = Fork { base, mine, theirs }
  (chosen, rejected) = if side == :mine { (mine, theirs) } else { (theirs, mine) }
  var wanted = Map<Text, Summary>(), is_asked = false
  for team in [base, mine, theirs].flat_map(it => all_of(it)).map(it => it.booking.team) {
    (before, first, second) = (summary(base, team), summary(chosen, team), summary(rejected, team))
    if first != before and second != before and first != second { is_asked = true }
    if (if first == before { second } else { first }) is some(it) { wanted[team] = it }
  }

  // Only one can be under way.
  if wanted.count((_, it) => it.is_under_way) > 1 {
    is_asked = true
    (winner, loser) =
      (chosen.under_way?.booking.team else "", rejected.under_way?.booking.team else "")
    if edit wanted.get(loser) is some(it) { it.is_under_way = false }
    if not winner.starts_with("Base") and not loser.starts_with("Base") {
      _ = wanted.swap_remove(loser)
    }
  }

  merged = merge(fork, side, 1000)
  expect clashes(fork).is_empty() == not is_asked
  expect all_of(merged).size == wanted.size
  for team, it in wanted { expect summary(merged, team) == it }
  ids = all_of(merged).map(it => it.booking.id)
  expect Set.of(ids).size == ids.size and ids.all(id => id <= merged.begun)
}

test "a test that has to give way becomes a report, with its time counted and its clock stopped" {
  base = after(Playtests {}, [:begin], "Base")
  var mine = after(base, [:finish, :begin], "Mine")
  if edit mine.under_way is some(playtest) { playtest.turn_to(0, true, 1000) }
  merged = merge(Fork { base, mine, theirs: after(base, [:note], "Theirs") }, :theirs, 1090)
  expect summary(merged, "Base 1") == Summary { notes: ["Theirs"], is_under_way: true }
  expect merged.finished.map(it => it.as_of(2000).attempt().elapsed) == [90]
}

test "damaged text that either tab has found is kept" {
  base = Playtests { unreadable: ["set aside", "both"] }
  (mine, theirs) =
    (Playtests { unreadable: ["both"] }, Playtests { unreadable: base.unreadable + ["new"] })
  expect merge(Fork { base, mine, theirs }, each(Side.mine, :theirs), 0).unreadable
    == ["both", "new"]
}

test "a report that damage has taken from the save doesn't count as deleted" {
  base = after(Playtests {}, [:begin, :finish, :begin], "Base")
  mine = after(base, [:note], "Mine")
  fork = Fork { base, mine, theirs: Playtests.from_text("Damaged") }
  expect clashes(fork).is_empty()
  expect merge(fork, each(Side.mine, :theirs), 0) == Playtests { ..mine, unreadable: ["Damaged"] }
}
