// What `saver` has to know about a value that the browser keeps.
import json

pub trait Savable {
  // What stands in while nothing is saved.
  at_first() -> Self uses nothing

  // This never fails. A value that's read from damaged text holds what could be salvaged, and may
  // carry that text along until it has been set aside.
  from_text(text: Str) -> Self uses nothing
  damaged_texts(self) -> List<Text> uses nothing
  drop_damaged(edit self, texts: [Text]) uses nothing
}

// A half-written note is read as any slot of text is. That slot sets damaged text aside itself.
pub Text is Savable {
  fn at_first() -> Text { "" }
  fn from_text(text: Str) -> Text { json.try_decode<Text>(text) else "" }
  fn damaged_texts(self) -> List<Text> { [] }
  fn drop_damaged(edit self, texts: [Text]) {}
}
