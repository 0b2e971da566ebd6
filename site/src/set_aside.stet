// Saved text that can't be read. A save moves it here, out of the way of any further damage, and
// carries it along for as long as there's no room to.
import storage

// Each text has a key of its own. Stet's slots end theirs in the same way.
const suffix = ".unread"

pub var texts = read_texts()

live other_tabs = storage.watch("", on.outside_change: @texts = read_texts())

fn keys() -> List<Text> { Storage.keys(:unsent).filter(key => key.ends_with(suffix)) }

pub fn read_texts() -> List<Text> { keys().filter_map(key => Storage.get(:unsent, key)) }

// Returns those that are safely here.
pub fn keep(damaged: [Text]) -> List<Text> {
  for text in damaged {
    if not read_texts().has(text) { _ = Storage.set(:unsent, unused_key(), text) }
    @texts = read_texts()
  }

  damaged.filter(text => @texts.has(text))
}

fn unused_key() -> Text {
  var number = 1
  while keys().has("{number}{suffix}") { number += 1 }
  "{number}{suffix}"
}

pub fn discard(unwanted: [Text]) {
  for key in keys() {
    if Storage.get(:unsent, key) is some(text) and unwanted.has(text) {
      _ = Storage.set(:unsent, key, none)
    }
  }

  @texts = read_texts()
}
