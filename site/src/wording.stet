import ./progress { Seconds }
import ./puzzle { Insight }

pub fn clock(time: Seconds) -> Text {
  seconds = (time % 60).zero_pad(2)
  if time < 3600 { return "{time / 60}:{seconds}" }
  "{time / 3600}:{(time / 60 % 60).zero_pad(2)}:{seconds}"
}

expect [0, 59, 605, 3599, 3600, 7384].map(it => clock(it)).join(" ")
  == "0:00 0:59 10:05 59:59 1:00:00 2:03:04"

pub fn listed(items: [Text]) -> Text {
  if items.size < 2 { return items.join("") }
  "{items[..items.size - 1].join(", ")} and {items[items.size - 1]}"
}

expect listed(["a"]) == "a" and listed(["a", "b", "c"]) == "a, b and c"

pub fn hint_number(insight: Insight, step: Size) -> Text {
  "Hint {step + 1} of {insight.hints.size}"
}

pub fn hint_name(insight: Insight, step: Size) -> Text {
  "{hint_number(insight, step)} for “{insight.label()}”"
}
