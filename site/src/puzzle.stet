// A puzzle as its author describes it: the insights that it needs, and the hints for each.
import json { Json }

pub const usual_wait = 5

pub type Id = Int
pub type Minutes = Int where 1 <= it <= 999, "Give a whole number of minutes, from 1 to 999."

// The first hint's wait starts when its insight comes within reach, and each later one's starts
// when the hint before it is given.
pub data Hint is Json { key id: Id, text: Text = "", wait: Minutes = usual_wait }

// What a team has to carry out once it has an insight, and how long the author expects that to
// take.
pub data Legwork is Json { name: Text, minutes: Minutes }

// `needs` has the insights that this one builds on. The hints go from gentle to direct.
pub data Insight is Json {
  key id: Id,
  name: Text = "",
  needs: List<Id> = [],
  hints: List<Hint> = [],
  legwork: Legwork? = none,
}

pub type Puzzle {
  pub readonly id: Id,
  pub title: Text = "",
  pub answer: Text = "",
  pub readonly insights: List<Insight> = [],
}
  claim is_in_order(@insights)

pub Puzzle is Json

// Each insight has an id of its own and builds only on those above it, so there's never a circle.
fn is_in_order(insights: [Insight]) -> Bool {
  ids = insights.map(it => it.id)
  every i in 0..insights.size {
    not ids[..i].has(ids[i]) and insights[i].needs.all(need => ids[..i].has(need))
  }
}

// Moving an insight and reading a save both rely on is_in_order, so a slip in it would change the
// code and the claim together. This says what it's for.
pub proof fn builds_only_on_earlier(puzzle: Puzzle, i: Size) {
  require i < puzzle.insights.size

  claim every need in puzzle.insights[i].needs {
    any j in 0..i { puzzle.insights[j].id == need }
  }

  claim every j in 0..i { puzzle.insights[j].id != puzzle.insights[i].id }
}

pub fn unused_id(used: [Id]) -> Id {
  claim not used.has(result)

  (used.max() else 0) + 1
}

pub fn Puzzle.new(id: Id) -> Puzzle { Puzzle { id } }

pub fn Puzzle.label(self) -> Text {
  if @title.is_blank() { "Untitled puzzle {@id}" } else { @title.trim() }
}

pub fn Insight.label(self) -> Text {
  if @name.is_blank() { "Unnamed insight {@id}" } else { @name.trim() }
}

// The names of these insights, in the puzzle's order.
pub fn Puzzle.labels_of(self, ids: [Id]) -> List<Text> {
  claim result.is_empty() == not @insights.any(it => ids.has(it.id))
  claim every name: Text {
    result.has(name) == @insights.any(it => ids.has(it.id) and it.label() == name)
  }

  @insights.filter(it => ids.has(it.id)).map(it => it.label())
}

fn Puzzle.position_of(self, id: Id) -> Size? { @insights.find_where(it => it.id == id) }

// An insight's place in the list, as people count.
pub fn Puzzle.number_of(self, id: Id) -> Int? { @position_of(id).map(at => at + 1) }

pub fn Puzzle.insights_above(self, id: Id) -> [Insight] { @insights[..(@position_of(id) else 0)] }

pub fn Puzzle.add_insight(edit self, name: Str) -> Id {
  id = unused_id(@insights.map(it => it.id))
  @insights.push(Insight { id, name })
  id
}

pub fn Puzzle.rename_insight(edit self, id: Id, name: Str) {
  at = @position_of(id) else return
  @insights[at].name = name
}

// Anything in `needs` that isn't above the insight is left out.
pub fn Puzzle.set_needs(edit self, id: Id, needs: [Id]) {
  at = @position_of(id) else return
  @insights[at].needs = @insights[..at].map(it => it.id).filter(it => needs.has(it))
}

pub fn Puzzle.hints_of(self, id: Id) -> List<Hint> {
  at = @position_of(id) else return []
  @insights[at].hints
}

pub fn Puzzle.set_hints(edit self, id: Id, take hints: List<Hint>) {
  at = @position_of(id) else return
  @insights[at].hints = hints
}

pub fn Puzzle.legwork_of(self, id: Id) -> Legwork? {
  claim every insight in @insights { insight.id != id or result == insight.legwork }

  @insights[try @position_of(id)].legwork
}

pub fn Puzzle.set_legwork(edit self, id: Id, take legwork: Legwork?) {
  at = @position_of(id) else return
  @insights[at].legwork = legwork
}

spec fn is_same_writing(a: Insight, b: Insight) -> Bool {
  a.id == b.id and a.name == b.name and a.hints == b.hints and a.legwork == b.legwork
}

// Whatever built on the insight now builds on what that did, so its hints don't start sooner than
// the rest of the chain allows.
pub fn Puzzle.remove_insight(edit self, id: Id) {
  // Every other insight stays, in its place and with its name, hints and legwork.
  claim if (old @insights).find_where(it => it.id == id) is some(gone) {
    @insights.size == (old @insights).size - 1 and every i, insight in @insights {
      is_same_writing(insight, (old @insights)[if i < gone { i } else { i + 1 }])
    }
  } else {
    identical(self, old self)
  }

  at = @position_of(id) else return
  var others = copy @insights, kept = List<Insight>()
  removed = others.remove(at)
  for i, insight in others {
    invariant is_in_order(kept) and kept.size == i
    invariant every j in 0..i { is_same_writing(kept[j], others[j]) }

    var wanted = copy insight.needs
    if wanted.has(id) { wanted.extend(removed.needs) }
    kept.push(Insight { ..insight, needs: kept.map(it => it.id).filter(it => wanted.has(it)) })
  }

  @insights = kept
}

// Returns false if that would put an insight above one that it builds on.
pub fn Puzzle.move_insight(edit self, id: Id, to: Size) -> Bool {
  claim result or identical(self, old self)
  claim is_permutation(@insights, old @insights)

  from = @position_of(id) else return false
  var moved = copy @insights
  insight = moved.remove(from)
  moved.insert(min(to, moved.size), insight)
  if not is_in_order(moved) { return false }
  @insights = moved
  true
}
