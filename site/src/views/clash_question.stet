// What's asked when this tab's unsaved work and another tab's can't both be kept.
import widgets/toasts
import ../fork { Clash, Side }
import ../hunt { Hunt }
import ../merge { Entry }
import ../playtest { WallTime }
import ../questions
import ../retry
import ../timekeeper
import ../wording { clock, listed }
import ./question_dialog { QuestionDialog }

// `stakes` says what becomes of the one that isn't chosen.
data Pair { mine: Text, theirs: Text, stakes: Text = "These can’t both be kept." }

fn describe_hunt(hunt: Hunt) -> Text {
  insights = hunt.puzzles.flat_map(it => it.insights)
  counts = [
    hunt.puzzles.size.with_noun("puzzle", "puzzles"),
    insights.size.with_noun("insight", "insights"),
    insights.sum(it => it.hints.size).with_noun("hint", "hints"),
  ]

  "{hunt.label()}, with {listed(counts)}"
}

fn describe_test(found: Entry?, now: WallTime) -> Text {
  entry = found else return "Deleted"
  attempts = entry.playtest.as_of(now).attempts
  counts = [
    attempts.count(it => it.is_solved).with_noun("solve", "solves"),
    attempts.sum(it => it.reached.size).with_noun("tick", "ticks"),
    attempts.sum(it => it.given.size).with_noun("hint", "hints"),
    attempts.sum(it => it.notes.size).with_noun("note", "notes"),
  ]

  is_started = entry.playtest.is_running or entry.playtest.is_suspended
  state = if not entry.is_under_way {
    "finished"
  } else if is_started {
    "under way"
  } else {
    "stopped"
  }

  time = clock(attempts.sum(it => it.elapsed))
  "{entry.playtest.booking.team}, {state} at {time}, with {listed(counts)}"
}

fn describe_tests(clash: Clash<Entry?>, now: WallTime) -> Pair {
  var pair = Pair { mine: describe_test(clash.mine, now), theirs: describe_test(clash.theirs, now) }
  if clash.mine is some(mine)
      and clash.theirs is some(theirs)
      and mine.playtest.booking.id != theirs.playtest.booking.id {
    pair.stakes = "Only one can carry on, and the one that you don’t choose becomes a report."
  }

  pair
}

pub view ClashQuestion() {
  if questions.hunt_clash.subject is some(clash) {
    <Choice
      subject="hunt"
      pairs={[Pair { mine: describe_hunt(clash.mine), theirs: describe_hunt(clash.theirs) }]}
      on.keep={if not retry.save_hunt(answer: value) { ask_again() }}
      on.decline={questions.hunt_clash.withdraw()}
    />
  } else if questions.test_clashes.subject is some(clashes) {
    <Choice
      subject="test"
      pairs={clashes.map(it => describe_tests(it, timekeeper.now))}
      on.keep={if not retry.save_tests(answer: value) { ask_again() }}
      on.decline={questions.test_clashes.withdraw()}
    />
  }
}

fn ask_again() {
  toasts.show("The other tab has changed it again, so please choose again.", kind: :warning)
}

view Choice(subject: Str, pairs: [Pair], on.keep: Side, on.decline) {
  <QuestionDialog
    heading="Which {subject} do you want to keep?"
    decline="Not now"
    on.decline={on.decline()}
  >
    <p class="muted">
      "Another tab has saved since this one last could. Everything from both tabs will be kept, except as it says here."
    </p>
    for i, pair in pairs key i {
      <p>{pair.stakes}</p>
      <ul>
        <li><b>"This tab: "</b>{pair.mine}</li>
        <li><b>"The other tab: "</b>{pair.theirs}</li>
      </ul>
    }
    view answers() {
      <button on.click={on.keep(:theirs)}>"Keep the other tab’s"</button>
      <button on.click={on.keep(:mine)}>"Keep this tab’s"</button>
    }
  </QuestionDialog>
}
