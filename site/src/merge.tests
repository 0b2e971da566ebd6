// Two tabs each do generated things to the same tests. Here a test is known by its team's name,
// which no other has, so none of this goes by ids.
import ./fixtures { aviary }
import ./playtest { Booking }

type Position = Int where 0 <= it <= 2
type Step = begin | note | finish | reopen(Position) | delete(Position)
type Steps = List<Step> where it.size <= 5

fn after(take tests: Playtests, steps: [Step], tab: Str) -> Playtests {
  for step in steps {
    match step {
      :begin => if tests.under_way is none {
        tests.begun += 1
        booking = Booking { id: tests.begun, team: "{tab} {tests.begun}", hunt: "Spring Hunt" }
        tests.under_way = Playtest.begin(booking, [aviary()], 1000)
      }
      :note => if edit tests.under_way is some(playtest) { playtest.record(:note(tab), 1000) }
      :finish => if tests.under_way.take() is some(playtest) { tests.finished.push(playtest) }
      :reopen(at) => if tests.under_way is none and at < tests.finished.size {
        tests.under_way = tests.finished.remove(at)
      }
      :delete(at) => if at < tests.finished.size { _ = tests.finished.remove(at) }
    }
  }

  tests
}

fn all_of(tests: Playtests) -> List<Playtest> {
  if tests.under_way is some(playtest) { tests.finished + [playtest] } else { tests.finished }
}

data Summary { notes: List<Text>, is_under_way: Bool }

fn summary(tests: Playtests, team: Str) -> Summary? {
  playtest = try all_of(tests).first_where(it => it.booking.team == team)
  Summary {
    notes: playtest.attempt().notes.map(it => it.text),
    is_under_way: tests.under_way == playtest,
  }
}

fn teams(tests: Playtests) -> List<Text> { all_of(tests).map(it => it.booking.team) }

fn first_save(earlier: Steps) -> Playtests {
  after(Playtests {}, [Step.begin, :finish, :begin, :finish].list() + earlier, "Base")
}

// The team whose test a tab has under way, if the tab has done anything to it.
fn at_work(tests: Playtests, base: Playtests) -> Text? {
  team = try tests.under_way?.booking.team
  if summary(tests, team) != summary(base, team) { team } else { none }
}

test "each test comes out as the tab that changed it left it, or as the moderator chose" (
  earlier: Steps,
  my_steps: Steps,
  their_steps: Steps,
  side: Side,
) {
  base = first_save(earlier)
  (mine, theirs) = (after(base, my_steps, "Mine"), after(base, their_steps, "Theirs"))
  fork = Fork { base, mine, theirs }
  (chosen, rejected) = if side == :mine { (mine, theirs) } else { (theirs, mine) }
  var wanted = Map<Text, Summary>(), is_asked = false
  for team in [base, mine, theirs].flat_map(it => teams(it)) {
    (before, first, second) = (summary(base, team), summary(chosen, team), summary(rejected, team))
    if first != before and second != before and first != second { is_asked = true }
    if (if first == before { second } else { first }) is some(it) { wanted[team] = it }
  }

  // Of two tests under way, the one that isn't chosen becomes a report, even if the chosen tab has
  // deleted an earlier version of it.
  if at_work(chosen, base) is not none and at_work(rejected, base) is some(loser) {
    if summary(rejected, loser) is some(it) and not wanted.has(loser) { wanted[loser] = it }
  }

  if wanted.count((_, it) => it.is_under_way) > 1 {
    is_asked = true
    if edit wanted.get(rejected.under_way?.booking.team else "") is some(it) {
      it.is_under_way = false
    }
  }

  merged = merge(fork, side, 1000)
  expect clashes(fork).is_empty() == not is_asked
  expect all_of(merged).size == wanted.size
  for team, it in wanted { expect summary(merged, team) == it }
  ids = all_of(merged).map(it => it.booking.id)
  expect Set.of(ids).size == ids.size and ids.all(id => id <= merged.begun)
}

test "no test is lost that nobody deleted, even if the storage was emptied meanwhile" (
  earlier: Steps,
  my_steps: Steps,
  their_steps: Steps,
  is_emptied: Bool,
  side: Side,
) {
  base = first_save(earlier)
  found = if is_emptied { Playtests {} } else { base }
  (mine, theirs) = (after(base, my_steps, "Mine"), after(found, their_steps, "Theirs"))
  deleted = teams(base).filter(it => not teams(mine).has(it))
    + teams(found).filter(it => not teams(theirs).has(it))
  fork = Fork { base, mine, theirs }
  merged = merge(fork, side, 1000)
  for team in teams(mine) + teams(theirs) { expect deleted.has(team) or teams(merged).has(team) }
  expect Set.of(teams(merged)).size == all_of(merged).size

  // If the tabs are at work on different tests, she's asked about that pair, and both are kept.
  pair = (at_work(mine, base), at_work(theirs, found))
  if pair is (some(ours), some(other)) and ours != other {
    (winner, loser) = if side == :mine { (ours, other) } else { (other, ours) }
    expect clashes(fork).any(it => {
      (it.mine?.playtest.booking.team, it.theirs?.playtest.booking.team) == pair
    })

    expect merged.under_way?.booking.team == winner
    expect merged.finished.any(it => it.booking.team == loser)
  }
}

test "a test that has to give way becomes a report, with its time counted and its clock stopped" {
  base = after(Playtests {}, [:begin], "Base")
  var mine = after(base, [:finish, :begin], "Mine")
  if edit mine.under_way is some(playtest) { playtest.turn_to(0, true, 1000) }
  merged = merge(Fork { base, mine, theirs: after(base, [:note], "Theirs") }, :theirs, 1090)
  expect summary(merged, "Base 1") == Summary { notes: ["Theirs"], is_under_way: true }
  expect merged.finished.map(it => it.as_of(2000).attempt().elapsed) == [90]
}

test "damaged text that either tab has found is kept" {
  base = Playtests { unreadable: ["set aside", "both"] }
  (mine, theirs) =
    (Playtests { unreadable: ["both"] }, Playtests { unreadable: base.unreadable + ["new"] })
  expect merge(Fork { base, mine, theirs }, each(Side.mine, :theirs), 0).unreadable
    == ["both", "new"]
}

test "a report that damage has taken from the save doesn't count as deleted" {
  base = after(Playtests {}, [:begin, :finish, :begin], "Base")
  mine = after(base, [:note], "Mine")
  fork = Fork { base, mine, theirs: Playtests.from_text("Damaged") }
  expect clashes(fork).is_empty()
  expect merge(fork, each(Side.mine, :theirs), 0) == Playtests { ..mine, unreadable: ["Damaged"] }
}
