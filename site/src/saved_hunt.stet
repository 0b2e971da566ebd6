// The hunt as the browser keeps it, and how two tabs' hunts are brought together.
import json { Json }
import ./fork { Clash, Fork, Side, new_damage }
import ./hunt { Hunt }
import ./puzzle { Id, Puzzle }
import ./sample { sample_hunt }
import ./savable { Savable }

pub data SavedHunt is Json {
  title: Text = "",
  puzzles: List<Puzzle> = [],
  // The text of a damaged save, until it has been set aside.
  unreadable: List<Text> = [],
}

pub fn SavedHunt.new(hunt: Hunt, take unreadable: List<Text> = []) -> SavedHunt {
  SavedHunt { title: hunt.title, puzzles: hunt.puzzles, unreadable }
}

pub fn SavedHunt.hunt(self) -> Hunt { Hunt { title: @title, puzzles: @puzzles } }

pub SavedHunt is Savable {
  fn at_first() -> SavedHunt { SavedHunt(sample_hunt()) }

  fn from_text(text: Str) -> SavedHunt {
    if json.try_decode<SavedHunt>(text) is some(found)
        and found.is_saved_as(text)
        and has_sound_ids(found.puzzles) {
      return found
    }

    SavedHunt(sample_hunt(), unreadable: [text])
  }

  fn damaged_texts(self) -> List<Text> { @unreadable }
  fn drop_damaged(edit self, texts: [Text]) { @unreadable.retain(text => not texts.has(text)) }
}

// Reading skips an unknown field and fills in a missing one, so this writes the hunt out again.
// Earlier versions saved it without `unreadable`.
fn SavedHunt.is_saved_as(self, text: Str) -> Bool {
  written = json.encode(self)
  text == written or json.equals(text, written) or json.equals(text, json.encode(@hunt()))
}

fn has_sound_ids(puzzles: [Puzzle]) -> Bool {
  are_sound(puzzles.map(it => it.id)) and puzzles.all(puzzle => {
    are_sound(puzzle.insights.map(it => it.id))
      and puzzle.insights.all(
        it => are_sound(it.needs) and are_sound(it.hints.map(hint => hint.id))
      )
  })
}

// The page counts ids from 1, and never lists one twice.
fn are_sound(ids: [Id]) -> Bool { ids.all(id => id >= 1) and Set.of(ids).size == ids.size }

// The sample that stands in for a damaged hunt isn't another tab's work.
fn hunts_in(fork: Fork<SavedHunt>) -> Fork<Hunt> {
  is_damaged = not new_damage(fork.base.unreadable, fork.theirs.unreadable).is_empty()
  is_stand_in = is_damaged and fork.theirs.hunt() == sample_hunt()
  Fork {
    base: fork.base.hunt(),
    mine: fork.mine.hunt(),
    theirs: if is_stand_in { fork.base.hunt() } else { fork.theirs.hunt() },
  }
}

pub fn hunt_clash(fork: Fork<SavedHunt>) -> Clash<Hunt>? {
  hunts = hunts_in(fork)
  if hunts.clashes() { Clash { mine: hunts.mine, theirs: hunts.theirs } } else { none }
}

pub fn merge_hunts(fork: Fork<SavedHunt>, side: Side) -> SavedHunt {
  damage = fork.mine.unreadable + new_damage(fork.base.unreadable, fork.theirs.unreadable)
  SavedHunt(hunts_in(fork).merged(side), unreadable: damage)
}
