// Brings together the tests of two tabs, one test at a time.
import ./fork { Clash, Fork, Side, fork_at, merge_each, new_damage }
import ./playtest { Playtest, WallTime, renumbered }
import ./playtests { Playtests }
import ./puzzle { Id }

// Finishing a test, or carrying on with it, counts as a change to it.
pub data Entry { playtest: Playtest, is_under_way: Bool }

type Entries = Map<Id, Entry>

// Each test has one id on all three sides. One that's in the base, and that a tab lacks, was
// deleted by that tab. `rivals` has the ids of two tests under way, of which only one can carry on.
data Lineup { entries: Fork<Entries>, rivals: Clash<Id>? }

fn entries_of(tests: Playtests) -> Entries {
  var entries =
    Map.of(tests.finished, it => (it.booking.id, Entry { playtest: it, is_under_way: false }))
  if tests.under_way is some(playtest) {
    entries[playtest.booking.id] = Entry { playtest, is_under_way: true }
  }

  entries
}

fn are_one_test(one: Entry, other: read Entry?) -> Bool {
  one.playtest.booking == other?.playtest.booking
    and one.playtest.started == other?.playtest.started
}

// What's missing from a save that was damaged or emptied wasn't deleted, and this tab may have the
// only good copy. An emptied save counts its ids from the start again.
fn may_have_lost_tests(
  fork: Fork<Playtests>,
  base: Entries,
  theirs: Entries,
  moved_damage: [Text],
) -> Bool {
  is_damaged =
    not new_damage(fork.base.unreadable, fork.theirs.unreadable + moved_damage).is_empty()
  was_emptied = fork.theirs.begun < fork.base.begun
    or theirs.any((id, entry) => id <= fork.base.begun and not are_one_test(entry, base.get(id)))
  is_damaged or was_emptied
}

// Both tabs have counted on from the same id, so where they've used one twice, this tab's moves.
fn my_entries(fork: Fork<Playtests>, base: Entries, theirs: Entries) -> Entries {
  var mine = Entries(), last_id = max(fork.mine.begun, fork.theirs.begun)
  for id, entry in entries_of(fork.mine) {
    if theirs.has(id) and not base.has(id) {
      last_id += 1
      mine[last_id] = Entry { ..entry, playtest: renumbered(entry.playtest, last_id) }
    } else {
      mine[id] = entry
    }
  }

  mine
}

// Two tests are rivals if each is under way in its own tab, which has done something to it.
fn rivals_among(base: Entries, mine: Entries, theirs: Entries) -> Clash<Id>? {
  my_id = try mine.keys().first_where(id => is_at_work(mine, base, id))
  their_id = try theirs.keys().first_where(id => is_at_work(theirs, base, id))
  if my_id != their_id { Clash { mine: my_id, theirs: their_id } } else { none }
}

fn is_at_work(entries: Entries, base: Entries, id: Id) -> Bool {
  entries.get(id) is some(entry) and entry.is_under_way and entry != base.get(id)
}

// A test that mustn't count as deleted is left out of the base, so that it's new work and is kept.
fn line_up(fork: Fork<Playtests>, moved_damage: [Text]) -> Lineup {
  var base = entries_of(fork.base)
  theirs = entries_of(fork.theirs)
  if may_have_lost_tests(fork, base, theirs, moved_damage) {
    base.retain((id, entry) => are_one_test(entry, theirs.get(id)))
  }

  mine = my_entries(fork, base, theirs)
  rivals = rivals_among(base, mine, theirs)

  // Neither rival is lost, even if the other tab has deleted an earlier version of it.
  if rivals is some(ids) {
    base.retain(
      (id, _) => (id != ids.mine and id != ids.theirs) or (mine.has(id) and theirs.has(id))
    )
  }

  Lineup { entries: Fork { base, mine, theirs }, rivals }
}

// Two versions of a test that can't both be kept, or two tests that can't both carry on. A test
// that a tab has deleted is none. `moved_damage` has the damaged text that has been moved out of
// the save since `base`.
pub fn clashes(fork: Fork<Playtests>, moved_damage: [Text] = []) -> List<Clash<Entry?>> {
  Lineup { entries, rivals } = line_up(fork, moved_damage)
  both_changed = entries.base.keys().map(id => fork_at(entries, id)).filter(it => it.clashes())
  var found = both_changed.map(it => Clash { mine: it.mine, theirs: it.theirs })
  if rivals is some(ids) {
    found.push(Clash { mine: entries.mine.get(ids.mine), theirs: entries.theirs.get(ids.theirs) })
  }

  found
}

pub fn merge(
  fork: Fork<Playtests>,
  side: Side,
  now: WallTime,
  moved_damage: [Text] = [],
) -> Playtests {
  Lineup { entries, rivals } = line_up(fork, moved_damage)
  var tests = Playtests {
    begun: max(fork.mine.begun, fork.theirs.begun),
    unreadable: fork.mine.unreadable + new_damage(fork.base.unreadable, fork.theirs.unreadable),
  }

  // The rival that isn't chosen becomes a report.
  gives_way = rivals.map(ids => if side == :mine { ids.theirs } else { ids.mine })
  for id, entry in merge_each(entries, side) {
    tests.begun = max(tests.begun, id)
    var playtest = copy entry.playtest
    if entry.is_under_way and id != gives_way {
      tests.under_way = playtest
    } else {
      if entry.is_under_way { playtest.finish(now) }
      tests.finished.push(playtest)
    }
  }

  tests
}
