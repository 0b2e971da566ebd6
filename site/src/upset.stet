// What Undo or Redo would do that the moderator has to agree to first.
import ./attempt { Attempt, GivenHint, minute }
import ./playtest { Playtest }
import ./progress { Seconds }

// A puzzle is given by its position. A clock that goes back has a negative gain.
pub type Upset =
  | moves_clock(puzzle: Size, gain: Seconds)
  | takes_back(puzzle: Size, hint: GivenHint)

spec fn is_real(upset: Upset, before: Playtest, after: Playtest) -> Bool {
  match upset {
    :moves_clock(i, gain) => i < before.attempts.size
      and gain == after.attempts[i].elapsed - before.attempts[i].elapsed
      and (gain >= 60 or gain <= -60)
    :takes_back(i, hint) => i < before.attempts.size
      and before.attempts[i].given.has(hint)
      and not after.attempts[i].given.has(hint)
  }
}

spec fn puzzle_of(upset: Upset) -> Int {
  match upset {
    :moves_clock(i, _) | :takes_back(i, _) => i
  }
}

spec fn is_harmless(before: Attempt, after: Attempt) -> Bool {
  before.elapsed - 60 < after.elapsed < before.elapsed + 60
    and before.given.all(hint => after.given.has(hint))
}

// These are two versions of one test, as they stand at the same moment.
pub fn upsets(before: Playtest, after: Playtest) -> List<Upset> {
  require before.attempts.size == after.attempts.size

  claim every upset: Upset { result.has(upset) == is_real(upset, before, after) }

  // If there's nothing to ask, no hint is forgotten and no clock jumps by a minute.
  claim if result.is_empty() {
    every i in 0..before.attempts.size { is_harmless(before.attempts[i], after.attempts[i]) }
  }

  var found = List<Upset>()
  for i, attempt in before.attempts {
    invariant every upset: Upset {
      found.has(upset) == (is_real(upset, before, after) and puzzle_of(upset) < i)
    }

    other = after.attempts[i]
    gain = other.elapsed - attempt.elapsed
    if gain.abs() >= minute { found.push(:moves_clock(i, gain)) }
    lost = attempt.given.filter(hint => not other.given.has(hint))
    found.append(lost.map(hint => Upset.takes_back(i, hint)))
  }

  found
}
