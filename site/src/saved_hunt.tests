import ./fixtures { aviary, birds }
import ./hunt { Edit, edited }
import ./model { Sketch }
import ./puzzle { Id, Legwork }

// The editor hands out each id once, counting from 1.
fn could_be_handed_out(ids: [Id]) -> Bool {
  List.filled_by(1000, i => i + 1).count(id => ids.has(id)) == ids.size
}

fn could_be_written(puzzle: Puzzle) -> Bool {
  var again = copy puzzle
  for insight in puzzle.insights { again.set_needs(insight.id, insight.needs) }
  again.insights.map(it => it.needs.sorted()) == puzzle.insights.map(it => it.needs.sorted())
    and could_be_handed_out(puzzle.insights.map(it => it.id))
    and puzzle.insights.all(insight => could_be_handed_out(insight.hints.map(it => it.id)))
}

fn saved_text() -> Text {
  var first = aviary()
  first.set_legwork(birds, Legwork { name: "Count", minutes: 4 })
  json.encode(SavedHunt(Hunt { title: "Mine", puzzles: [first, Puzzle(2)] }))
}

// Either the warning shows, or the page saves just this text for a hunt that an author could write.
fn expect_noticed_or_possible(text: Str) {
  found = SavedHunt.from_text(text)
  if found == SavedHunt(sample_hunt(), unreadable: [text]) { return }
  expect [json.encode(found), json.encode(found.hunt())].has(text)
  expect could_be_handed_out(found.puzzles.map(it => it.id))
  expect found.puzzles.all(it => could_be_written(it))
}

test "a hunt with any one character changed brings the warning, unless the page could have made it" {
  set_time_limit(120s)
  text = saved_text()
  stray = each("", "x", "0", "1", "2", "3", "-1")
  for at in 0..text.size {
    expect_noticed_or_possible(text[..at] + stray + text[at + 1..])
  }
}

fn is_json(text: Str) -> Bool { json.try_decode<json.RawJson>(text) is not none }

test "a hunt with a part cut out, doubled or null brings the warning, or is one the page could make" {
  set_time_limit(120s)
  text = saved_text()
  starts = List.filled_by(text.size, i => i).filter(i => text[i] is ',' | '{' | '[' | ':')
  ends = List.filled_by(text.size, i => i).filter(i => text[i] is ',' | '}' | ']')
  for from in starts {
    for to in ends.filter(it => it > from) {
      (before, part, after) = (text[..from + 1], text[from + 1..to], text[to..])
      if not is_json("[{part}]") and not is_json("\{{part}}") { continue }
      expect_noticed_or_possible(text[..from] + after)
      expect_noticed_or_possible(before + after[1..])
      for other in ["", "null", "{part},{part}"] {
        expect_noticed_or_possible("{before}{other}{after}")
      }
    }
  }
}

test "any hunt that an author writes opens with no warning, as any version saved it" (
  title: Text,
  drafts: [([Sketch; 5], List<Edit>); 2],
) {
  puzzles = List.filled_by(2, i => edited(drafts[i].0, drafts[i].1, id: 2 - i))
  hunt = Hunt { title, puzzles }
  for text in [json.encode(SavedHunt(hunt)), json.encode(hunt)] {
    expect SavedHunt.from_text(text) == SavedHunt(hunt)
  }

  carrying = SavedHunt(hunt, unreadable: [title])
  expect SavedHunt.from_text(json.encode(carrying)) == carrying
}
