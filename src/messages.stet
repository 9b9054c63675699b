// What the user is told when a change is made, or can't be.
import zone { Zone }
import ./battery_string { Outcome, Refusal }
import ./entries
import ./ledger { NameError, Reason }
import ./storage
import ./times

pub fn outcome(outcomes: [Outcome]) -> Str {
  if outcomes.has(:recorded) { "recorded\n" } else { "already recorded\n" }
}

pub fn entry_problem(problem: entries.Problem) -> Text {
  match problem {
    :bad_entry(word) => "{word} isn't a reading in whole micro-ohms, such as 3510 or 7=3510"
    :repeated(position) => "position {position} is given twice"
    :mixed_forms => "give a position with every reading, or with none"
    :no_readings => "the round has no readings"
  }
}

pub fn reason(reason: Reason, local: Zone) -> Text {
  match reason {
    :name(error) => name_error(error)
    :rule(broken) => refusal(broken, local)
  }
}

pub fn name_error(error: NameError) -> Text {
  match error {
    :no_such_string(name) => "there's no string called {name}"
    :name_taken(name) => "there's already a different string called {name}"
  }
}

pub fn refusal(refusal: Refusal, local: Zone) -> Text {
  match refusal {
    :no_such_position(number, size) => "there's no position {number}: the string ends at {size}"
    :wrong_count(listed, size) =>
      "expected one entry for each of {size} positions, but got {listed} (- skips one)"
    :before_first_jar(number) => "position {number} had no jar yet at that time"
    :different_reading(number, recorded) =>
      "position {number} already has a reading of {recorded} at that time"
    :no_such_reading(number) => "position {number} has no reading at that time"
    :swap_too_early(number, installed_at) => {
      time = times.format(installed_at, local)
      "the jar in position {number} was installed at {time}, so a swap has to be later"
    }
    :swap_before_reading(number, taken_at) => {
      time = times.format(taken_at, local)
      "the jar in position {number} has a reading at {time}. If that's of the new jar, strike it first"
    }
    :no_such_swap(number) => "position {number} has no swap at that time"
  }
}

pub fn storage_problem(problem: storage.Problem) -> Text {
  match problem {
    :no_ledger => "there's no ledger in that folder (add-string starts one)"
    :unreadable(reason) => "the ledger can't be opened: {reason}"
    :not_saved(reason) => "nothing was recorded: {reason}"
    :maybe_saved(reason) =>
      "the change may not be recorded, so run the same command again: {reason}"
  }
}
