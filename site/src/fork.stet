// When this tab's save fails and another tab's succeeds, there are two versions to bring together.
import ./puzzle { Id }

pub type Side = mine | theirs

// `base` is what was saved when this tab's saves began to fail.
pub data Fork<T> { base: T, mine: T, theirs: T }

// Two versions, of which the moderator has to choose one.
pub data Clash<T> { mine: T, theirs: T }

pub fn Fork.clashes<T: Equal>(self) -> Bool {
  @mine != @base and @theirs != @base and @mine != @theirs
}

// `side` is the moderator's choice, which counts only if there's a clash.
pub fn Fork.merged<T: Equal + Copy>(self, side: Side) -> T {
  if @mine == @base { return @theirs }
  if @theirs == @base or side == :mine { @mine } else { @theirs }
}

pub fn fork_at<T: Copy>(fork: Fork<Map<Id, T>>, id: Id) -> Fork<T?> {
  Fork { base: fork.base.get(id), mine: fork.mine.get(id), theirs: fork.theirs.get(id) }
}

// Adding, changing or deleting one item never touches another.
pub fn merge_each<T: Equal + Copy>(fork: Fork<Map<Id, T>>, side: Side) -> Map<Id, T> {
  claim every id: Id {
    (base, mine, theirs) = (fork.base.get(id), fork.mine.get(id), fork.theirs.get(id))
    if mine == base {
      result.get(id) == theirs
    } else if theirs == base or side == :mine {
      result.get(id) == mine
    } else {
      result.get(id) == theirs
    }
  }

  // Nothing goes that both tabs still have, whatever the moderator chooses.
  claim every id, _ in fork.mine { not fork.theirs.has(id) or result.has(id) }

  var merged = Map<Id, T>()
  ids = fork.theirs.keys() + fork.mine.keys()
  for i, id in ids {
    invariant every other: Id {
      merged.get(other)
        == if ids[..i].has(other) { fork_at(fork, other).merged(side) } else { none }
    }

    if fork_at(fork, id).merged(side) is some(item) { merged[id] = item }
  }

  merged
}

// The text that has been damaged since this tab's saves began to fail.
pub fn new_damage(base: [Text], theirs: [Text]) -> List<Text> {
  theirs.filter(text => not base.has(text))
}

// Two half-written notes can both be kept, so there's nothing to ask.
pub fn merge_drafts(fork: Fork<Text>) -> Text {
  if not fork.clashes() or fork.mine.contains(fork.theirs) { return fork.merged(:mine) }
  if fork.theirs.contains(fork.mine) { fork.theirs } else { "{fork.theirs} {fork.mine}" }
}

test merge_drafts {
  Fork { base: "Hm", mine: "", theirs: "Hm" }   => ""
  Fork { base: "H", mine: "Hmm", theirs: "Hm" } => "Hmm"
  Fork { base: "H", mine: "Hm", theirs: "Hmm" } => "Hmm"
  Fork { base: "", mine: "Hm", theirs: "Ah" }   => "Ah Hm"
}
