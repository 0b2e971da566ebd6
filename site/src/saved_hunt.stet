// The hunt as the browser keeps it.
import json { Json }
import ./hunt { Hunt }
import ./puzzle { Id, Puzzle }
import ./sample { sample_hunt }
import ./savable { Savable }

pub data SavedHunt is Json {
  title: Text = "",
  puzzles: List<Puzzle> = [],
  // The text of a damaged save, until it has been set aside.
  unreadable: List<Text> = [],
}

pub fn SavedHunt.new(hunt: Hunt, take unreadable: List<Text> = []) -> SavedHunt {
  SavedHunt { title: hunt.title, puzzles: hunt.puzzles, unreadable }
}

pub fn SavedHunt.hunt(self) -> Hunt { Hunt { title: @title, puzzles: @puzzles } }

pub SavedHunt is Savable {
  fn at_first() -> SavedHunt { SavedHunt(sample_hunt()) }

  fn from_text(text: Str) -> SavedHunt {
    if json.try_decode<SavedHunt>(text) is some(found)
        and found.is_saved_as(text)
        and has_sound_ids(found.puzzles) {
      return found
    }

    SavedHunt(sample_hunt(), unreadable: [text])
  }

  fn damaged_texts(self) -> List<Text> { @unreadable }
  fn drop_damaged(edit self, texts: [Text]) { @unreadable.retain(text => not texts.has(text)) }
}

// Reading skips an unknown field and fills in a missing one, so this writes the hunt out again.
// Earlier versions saved it without `unreadable`.
fn SavedHunt.is_saved_as(self, text: Str) -> Bool {
  written = json.encode(self)
  text == written or json.equals(text, written) or json.equals(text, json.encode(@hunt()))
}

fn has_sound_ids(puzzles: [Puzzle]) -> Bool {
  are_sound(puzzles.map(it => it.id)) and puzzles.all(puzzle => {
    are_sound(puzzle.insights.map(it => it.id))
      and puzzle.insights.all(
        it => are_sound(it.needs) and are_sound(it.hints.map(hint => hint.id))
      )
  })
}

// The page counts ids from 1, and never lists one twice.
fn are_sound(ids: [Id]) -> Bool { ids.all(id => id >= 1) and Set.of(ids).size == ids.size }
