// Brings together the tests of two tabs, one test at a time.
import ./fork { Clash, Fork, Side, fork_at, merge_each, new_damage }
import ./playtest { Playtest, WallTime, renumbered }
import ./playtests { Playtests }
import ./puzzle { Id }

// Finishing a test, or carrying on with it, counts as a change to it.
pub data Entry { playtest: Playtest, is_under_way: Bool }

type Entries = Map<Id, Entry>

fn entries_of(tests: Playtests) -> Entries {
  var entries =
    Map.of(tests.finished, it => (it.booking.id, Entry { playtest: it, is_under_way: false }))
  if tests.under_way is some(playtest) {
    entries[playtest.booking.id] = Entry { playtest, is_under_way: true }
  }

  entries
}

fn line_up(fork: Fork<Playtests>) -> Fork<Entries> {
  base = entries_of(fork.base)
  var theirs = entries_of(fork.theirs)

  // What's missing from a damaged save wasn't deleted, and this tab may have the only good copy.
  if not new_damage(fork.base.unreadable, fork.theirs.unreadable).is_empty() {
    for id, entry in base {
      if not theirs.has(id) { theirs[id] = entry }
    }
  }

  // Both tabs have counted on from the same id, so where they've used one twice, this tab's moves.
  var mine = Entries(), last_id = max(fork.mine.begun, fork.theirs.begun)
  for id, entry in entries_of(fork.mine) {
    if theirs.has(id) and not base.has(id) {
      last_id += 1
      mine[last_id] = Entry { ..entry, playtest: renumbered(entry.playtest, last_id) }
    } else {
      mine[id] = entry
    }
  }

  Fork { base, mine, theirs }
}

fn id_under_way(entries: Entries) -> Id? {
  entries.keys().first_where(id => entries.get(id)?.is_under_way else false)
}

// The test that this tab has under way and the other tab's, if neither gives way by itself.
fn rivals(entries: Fork<Entries>) -> Clash<Id>? {
  (mine, theirs) = (try id_under_way(entries.mine), try id_under_way(entries.theirs))
  stays = fork_at(entries, mine).merged(:theirs)?.is_under_way else false
  other_stays = fork_at(entries, theirs).merged(:mine)?.is_under_way else false
  if mine != theirs and stays and other_stays { Clash { mine, theirs } } else { none }
}

// What can't both be kept. A test that a tab has deleted is none.
pub fn clashes(fork: Fork<Playtests>) -> List<Clash<Entry?>> {
  entries = line_up(fork)
  both_changed = entries.base.keys().map(id => fork_at(entries, id)).filter(it => it.clashes())
  var found = both_changed.map(it => Clash { mine: it.mine, theirs: it.theirs })
  if rivals(entries) is some(ids) {
    found.push(Clash { mine: entries.mine.get(ids.mine), theirs: entries.theirs.get(ids.theirs) })
  }

  found
}

pub fn merge(fork: Fork<Playtests>, side: Side, now: WallTime) -> Playtests {
  entries = line_up(fork)
  var merged = merge_each(entries, side)

  // If each tab began a test, the moderator has chosen between them.
  if rivals(entries) is some(ids)
      and not entries.base.has(ids.mine)
      and not entries.base.has(ids.theirs) {
    _ = merged.swap_remove(if side == :mine { ids.theirs } else { ids.mine })
  }

  // If two would still be under way, the chosen tab's carries on and the other becomes a report.
  is_crowded = merged.count((_, it) => it.is_under_way) > 1
  chosen = id_under_way(if side == :mine { entries.mine } else { entries.theirs })
  var tests = Playtests {
    begun: max(fork.mine.begun, fork.theirs.begun),
    unreadable: fork.mine.unreadable + new_damage(fork.base.unreadable, fork.theirs.unreadable),
  }

  for id, entry in merged {
    tests.begun = max(tests.begun, id)
    var playtest = copy entry.playtest
    if entry.is_under_way and (id == chosen or not is_crowded) {
      tests.under_way = playtest
    } else {
      if entry.is_under_way { playtest.finish(now) }
      tests.finished.push(playtest)
    }
  }

  tests
}
