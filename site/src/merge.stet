// Brings together the tests of two tabs, one test at a time.
import ./fork { Clash, Fork, Side, fork_at, merge_each, new_damage }
import ./playtest { Playtest, WallTime, renumbered }
import ./playtests { Playtests }
import ./puzzle { Id }

// Finishing a test, or carrying on with it, counts as a change to it.
pub data Entry { playtest: Playtest, is_under_way: Bool }

type Entries = Map<Id, Entry>

fn entries_of(tests: Playtests) -> Entries {
  var entries =
    Map.of(tests.finished, it => (it.booking.id, Entry { playtest: it, is_under_way: false }))
  if tests.under_way is some(playtest) {
    entries[playtest.booking.id] = Entry { playtest, is_under_way: true }
  }

  entries
}

fn are_one_test(one: Entry, other: read Entry?) -> Bool {
  one.playtest.booking == other?.playtest.booking
    and one.playtest.started == other?.playtest.started
}

// The tests that both tabs began from. One that's left out counts as new work, and so is kept.
fn shared_tests(fork: Fork<Playtests>, set_aside: [Text]) -> Entries {
  var base = entries_of(fork.base)
  (mine, theirs) = (entries_of(fork.mine), entries_of(fork.theirs))

  // What's missing from a save that was damaged or emptied wasn't deleted, and this tab may have
  // the only good copy. An emptied save counts its ids from the start again.
  is_damaged = not new_damage(fork.base.unreadable, fork.theirs.unreadable + set_aside).is_empty()
  was_emptied = fork.theirs.begun < fork.base.begun
    or theirs.any((id, entry) => id <= fork.base.begun and not are_one_test(entry, base.get(id)))
  if is_damaged or was_emptied {
    base.retain((id, entry) => are_one_test(entry, theirs.get(id)))
  }

  // Of two tests under way neither is lost, even if a tab has deleted an earlier version of it.
  if id_at_work(mine, base) is some(my_id) and id_at_work(theirs, base) is some(their_id) {
    base.retain((id, _) => (id != my_id or theirs.has(id)) and (id != their_id or mine.has(id)))
  }

  base
}

fn line_up(fork: Fork<Playtests>, set_aside: [Text]) -> Fork<Entries> {
  (base, theirs) = (shared_tests(fork, set_aside), entries_of(fork.theirs))

  // Both tabs have counted on from the same id, so where they've used one twice, this tab's moves.
  var mine = Entries(), last_id = max(fork.mine.begun, fork.theirs.begun)
  for id, entry in entries_of(fork.mine) {
    if theirs.has(id) and not base.has(id) {
      last_id += 1
      mine[last_id] = Entry { ..entry, playtest: renumbered(entry.playtest, last_id) }
    } else {
      mine[id] = entry
    }
  }

  Fork { base, mine, theirs }
}

fn id_under_way(entries: Entries) -> Id? {
  entries.keys().first_where(id => entries.get(id)?.is_under_way else false)
}

// The test that a tab has under way, if the tab has done anything to it.
fn id_at_work(entries: Entries, base: Entries) -> Id? {
  id = try id_under_way(entries)
  if entries.get(id) != base.get(id) { id } else { none }
}

// The test that this tab has under way and the other tab's, if each would carry on were it chosen.
fn rivals(entries: Fork<Entries>) -> Clash<Id>? {
  (mine, theirs) = (try id_under_way(entries.mine), try id_under_way(entries.theirs))
  stays = fork_at(entries, mine).merged(:mine)?.is_under_way else false
  other_stays = fork_at(entries, theirs).merged(:theirs)?.is_under_way else false
  if mine != theirs and stays and other_stays { Clash { mine, theirs } } else { none }
}

// Two versions of a test that can't both be kept, or two tests that can't both carry on. A test
// that a tab has deleted is none. `set_aside` has the damaged text that has been moved out of the
// save since `base`.
pub fn clashes(fork: Fork<Playtests>, set_aside: [Text] = []) -> List<Clash<Entry?>> {
  entries = line_up(fork, set_aside)
  both_changed = entries.base.keys().map(id => fork_at(entries, id)).filter(it => it.clashes())
  var found = both_changed.map(it => Clash { mine: it.mine, theirs: it.theirs })
  if rivals(entries) is some(ids) {
    found.push(Clash { mine: entries.mine.get(ids.mine), theirs: entries.theirs.get(ids.theirs) })
  }

  found
}

pub fn merge(
  fork: Fork<Playtests>,
  side: Side,
  now: WallTime,
  set_aside: [Text] = [],
) -> Playtests {
  entries = line_up(fork, set_aside)
  merged = merge_each(entries, side)

  // If two would be under way, the chosen tab's carries on and the other becomes a report.
  is_crowded = merged.count((_, it) => it.is_under_way) > 1
  chosen = id_under_way(if side == :mine { entries.mine } else { entries.theirs })
  var tests = Playtests {
    begun: max(fork.mine.begun, fork.theirs.begun),
    unreadable: fork.mine.unreadable + new_damage(fork.base.unreadable, fork.theirs.unreadable),
  }

  for id, entry in merged {
    tests.begun = max(tests.begun, id)
    var playtest = copy entry.playtest
    if entry.is_under_way and (id == chosen or not is_crowded) {
      tests.under_way = playtest
    } else {
      if entry.is_under_way { playtest.finish(now) }
      tests.finished.push(playtest)
    }
  }

  tests
}
