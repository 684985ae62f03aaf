// **Surges.** How starts are spaced out.
import ../machine { Machine }

pub spec fn starts_nothing(before: [Machine], after: [Machine]) -> Bool {
  after.size == before.size and every at, was in before {
    if after[at].has_started() { was.has_started() }
  }
}
