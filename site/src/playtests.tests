import ./fixtures { aviary, birds }
import ./playtest { Booking }

// Its note looks like the two ends of a test's text.
fn test_with(id: Id, team: Str, is_running: Bool = false) -> Playtest {
  booking = Booking { id, team, hunt: "Spring Hunt" }
  var playtest = Playtest.begin(booking, [aviary()], 1000) else panic("there's a puzzle")
  playtest.turn_to(0, true, 1000)
  playtest.record(:give(birds, 0), 1200)
  playtest.record(:note(`"under_way":{"booking": "counted_to":1}`), 1210)
  playtest.turn_to(0, is_running, 1220)
  playtest
}

fn three_tests() -> Playtests {
  Playtests {
    under_way: test_with(3, "Hares", is_running: true),
    finished: [test_with(1, "Owls"), test_with(2, "Foxes")],
    begun: 3,
  }
}

// A test keeps all that was recorded, though it may have been given another id.
fn has_test(tests: [Playtest], wanted: Playtest) -> Bool {
  tests.any(it => renumbered(it, wanted.booking.id) == wanted)
}

test "no change to one character of a report costs another test" {
  set_time_limit(120s)
  whole = three_tests()
  (text, owls) = (json.encode(whole), json.encode(whole.finished[0]))
  start = text.find_bytes(owls) else panic("the Owls are in it")
  stray = each("", `"`, "}", "]", "2", "3", "x")
  for at in start..start + owls.size {
    found = Playtests.from_text(text[..at] + stray + text[at + 1..])
    expect found.under_way == whole.under_way and has_test(found.finished, whole.finished[1])
    ids = found.finished.map(it => it.booking.id) + [3]
    expect Set.of(ids).size == ids.size and ids.all(id => id <= found.begun)

    // The report is either still there, or its text is.
    spoiled = text[start..at] + stray + text[at + 1..start + owls.size]
    expect found.finished.size == 2 or found.unreadable.any(it => it.contains(spoiled))
    expect Playtests.from_text(json.encode(found)) == found
  }
}

test "a save that's cut short keeps each test that's whole, and makes up none" {
  set_time_limit(120s)
  whole = three_tests()
  text = json.encode(whole)
  hares = json.encode(whole.under_way else panic("the Hares are under way"))
  reports = whole.finished.map(it => (it, json.encode(it)))
  for size in 0..text.size {
    left = text[..size]
    found = Playtests.from_text(left)
    expect found.under_way == if left.contains(hares) { whole.under_way } else { none }
    expect found.finished == reports.filter(it => left.contains(it.1)).map(it => it.0)
    expect found.unreadable == [left]
  }
}

test "a test that's no longer marked as under way becomes a report, with its clock stopped" {
  found = Playtests.from_text(json.encode(three_tests()).replace(`{"under_way"`, `{"under_wax"`))
  expect found.under_way is none and found.finished.size == 3
  expect found.finished[0] == test_with(3, "Hares")
}

test "a test that becomes a report has its legwork ended" {
  var playtest = test_with(1, "Owls", is_running: true)
  playtest.record(:begin_legwork, 1230)
  playtest.catch_up(1250)
  text = json.encode(Playtests { under_way: playtest }).replace(`{"under_way"`, `{"under_wax"`)
  spells = Playtests.from_text(text).finished[0].attempt().spells
  expect spells.map(it => (it.from, it.to)) == [(230, some(250))]
}

test "a test with a misspelled field counts as damaged, and never opens without that field" {
  set_time_limit(120s)
  whole = three_tests()
  (text, owls) = (json.encode(whole), json.encode(whole.finished[0]))
  start = text.find_bytes(owls) else panic("the Owls are in it")
  tail = each("", "Stray")
  for at in start..start + owls.size {
    if not text[at..].starts_with(`":`) or text[at - 1] == '\\' { continue }
    found = Playtests.from_text(text[..at] + "x" + text[at..] + tail)
    expect found.under_way == whole.under_way and found.finished == [whole.finished[1]]
    expect found.unreadable.size == 1
  }
}

test "a field that a later version has added doesn't cost a test" {
  text = json.encode(three_tests()).replace(`"needs":`, `"color":"red","needs":`)
  expect Playtests.from_text(text) == three_tests()
}
