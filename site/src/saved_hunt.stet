// The hunt as the browser keeps it.
import json { Json }
import ./hunt { Hunt }
import ./puzzle { Puzzle }
import ./sample { sample_hunt }

pub data SavedHunt is Json {
  title: Text = "",
  puzzles: List<Puzzle> = [],
  // The text of a damaged save, until it has been set aside.
  unreadable: List<Text> = [],
}

pub fn SavedHunt.new(hunt: Hunt, take unreadable: List<Text> = []) -> SavedHunt {
  SavedHunt { title: hunt.title, puzzles: hunt.puzzles, unreadable }
}

pub fn SavedHunt.hunt(self) -> Hunt { Hunt { title: @title, puzzles: @puzzles } }

pub fn SavedHunt.from_text(text: Str) -> SavedHunt {
  json.try_decode<SavedHunt>(text) else SavedHunt(sample_hunt(), unreadable: [text])
}
