// All of the tests in this browser, and how they're read from text that may be damaged.
import json { Json }
import ./playtest { Playtest, renumbered }
import ./puzzle { Id }
import ./savable { Savable }

pub data Playtests is Json {
  under_way: Playtest? = none,
  finished: List<Playtest> = [],
  begun: Int = 0,
  // The text of whatever was damaged, until it has been set aside.
  unreadable: List<Text> = [],
}

// A save whose tests haven't been read yet.
data Outline is Json {
  under_way: json.RawJson? = none,
  finished: List<json.RawJson> = [],
  begun: Int = 0,
  unreadable: List<Text> = [],
}

pub Playtests is Savable {
  fn at_first() -> Playtests { Playtests {} }

  fn from_text(text: Str) -> Playtests {
    var found = json.decode_strict<Playtests>(text) catch _ { read_one_by_one(text) }
    found.mend_ids()
    found
  }

  fn damaged_texts(self) -> List<Text> { @unreadable }
  fn drop_damaged(edit self, texts: [Text]) { @unreadable.retain(text => not texts.has(text)) }
}

fn read_one_by_one(text: Str) -> Playtests {
  outline = json.decode_strict<Outline>(text) catch _ { return salvage(text) }
  var found = Playtests { begun: outline.begun, unreadable: outline.unreadable }
  if outline.under_way is some(raw) {
    found.under_way = read_test(raw.text())
    if found.under_way is none { found.unreadable.push(raw.text()) }
  }

  for raw in outline.finished {
    if read_test(raw.text()) is some(playtest) {
      found.finished.push(playtest)
    } else {
      found.unreadable.push(raw.text())
    }
  }

  found
}

// An unknown field may be a later version's, but that would have written all of this one's too. If
// any of those is missing, it has been misspelled, and its default would falsify the test.
fn read_test(text: Str) -> Playtest? {
  json.decode_strict<Playtest>(text) catch _ {
    playtest = try json.try_decode<Playtest>(text)
    found = json.parse(text) catch _ { return none }
    wanted = json.parse(json.encode(playtest)) catch _ { panic("it was just written") }
    if has_every_field(found.root(), wanted.root()) { playtest } else { return none }
  }
}

fn has_every_field(found: json.Node, wanted: json.Node) -> Bool {
  if not found.has_value() { return false }
  if wanted.as_object() is some(members) {
    return members.list().all(it => has_every_field(found.at(it.name), it.value))
  }

  items = wanted.as_list()?.list() else return true
  every i, item in items { has_every_field(found.item(i), item) }
}

// A test's text has these around it. Neither can be in a name or a note, whose quotes are escaped.
const first_field = `{"booking":`
const last_field = `"counted_to":`

// One stray character spoils the JSON of the whole save, so this finds each test by its ends.
fn salvage(text: Str) -> Playtests {
  var found = Playtests { unreadable: [text] }
  parts = text.split_text(first_field).list()
  for i in 1..parts.size {
    (middle, some(rest)) = parts[i].cut_text(last_field) else continue
    (time, some(_)) = rest.cut('}') else continue
    var playtest = read_test("{first_field}{middle}{last_field}{time}}") else continue
    if found.under_way is none and parts[i - 1].ends_with(`"under_way":`) {
      found.under_way = playtest
    } else {
      playtest.finish(playtest.counted_to)
      found.finished.push(playtest)
    }
  }

  found
}

// Damage can leave two tests with one id, now or at the next that's begun. Deleting one of them
// would then delete both.
fn Playtests.mend_ids(edit self) {
  for playtest in @finished { @begun = max(@begun, playtest.booking.id) }
  @begun = max(@begun, @under_way?.booking.id else 0)
  var taken = Set<Id>()
  if @under_way is some(playtest) { taken.add(playtest.booking.id) }
  for edit playtest in @finished {
    if taken.has(playtest.booking.id) {
      @begun += 1
      playtest = renumbered(playtest, @begun)
    }

    taken.add(playtest.booking.id)
  }
}
