// What the user is told when a change is made, or can't be.
import zone { Zone }
import ./battery_string { Outcome, Refusal, is_any_new }
import ./entries
import ./ledger { NameError, Reason }
import ./sheet { Fault, Sheet }
import ./storage
import ./times

pub fn outcome(outcomes: [Outcome]) -> Str {
  if is_any_new(outcomes) { "recorded\n" } else { "already recorded\n" }
}

pub fn moved(outcomes: [Outcome]) -> Text {
  [:moved(count)] = outcomes else panic("a move that's accepted is counted")
  "{outcome(outcomes)}moved: {count}\n"
}

pub fn imported(parsed: Sheet, outcomes: [Outcome]) -> Text {
  outcome(outcomes) + counts(parsed, outcomes)
}

pub fn dry_run(parsed: Sheet, outcomes: [Outcome]) -> Text {
  "not saved\n" + counts(parsed, outcomes)
}

// `outcomes` has what became of each of the sheet's rows.
fn counts(parsed: Sheet, outcomes: [Outcome]) -> Text {
  require outcomes.size == parsed.rows.size

  var readings = 0, swaps = 0, repeats = 0
  for index, row in parsed.rows {
    match (outcomes[index], row.event) {
      (:already_recorded, _) => repeats += 1
      (_, :reading(_)) => readings += 1
      (_, :swap) => swaps += 1
    }
  }

  "new readings: {readings}, new swaps: {swaps}, repeats: {repeats}, skipped: {parsed.skipped}\n"
}

pub fn sheet_problem(problem: sheet.Problem, local: Zone) -> Text {
  match problem {
    :at_line(line, fault) => "line {line}: {sheet_fault(fault, local)}"
    :no_rows => "the file has no readings or swaps"
  }
}

fn sheet_fault(fault: Fault, local: Zone) -> Text {
  match fault {
    :not_utf8 => "the text isn't UTF-8"
    :not_csv(kind) => "{kind.message()}"
    :missing_column(:string) => "there's no string column, so give --string"
    :missing_column(:time) => "there's no time column, so give --at"
    :missing_column(column) => "there's no {column.name} column"
    :repeated_column(column) => "there's more than one {column.name} column"
    :column_and_option(column) => "there's a {column.name} column, so no option can stand in for it"
    :not_one_unit => "there has to be a micro_ohms column or a milliohms column, but not both"
    :wrong_cell_count(found, expected) =>
      "expected a cell for each of {expected} columns, but got {found}"
    :hidden_row => "check the quotes: a cell has a line break and enough commas to hide a row, as ditto marks (\") cause"
    :bad_name => "a string's name can't be blank, or hold control characters"
    :bad_position(cell) => "\"{cell}\" isn't a position from 1 to 65535"
    :bad_time(cell, problem) => "\"{cell}\" {problem.message}"
    :in_the_future(now) =>
      "the time is in the future: this computer's clock says {times.format(now, local)}"
    :bad_event(cell) => "\"{cell}\" isn't an event: write reading, swap or nothing"
    :bad_reading(cell, unit) => "\"{cell}\" isn't a reading in {unit.example}"
    :swap_with_value => "a swap can't have a value, so give the reading a row of its own"
    :reading_before_swap => "the reading is earlier than its position's swap in the same minute, so it would go to the new jar"
  }
}

pub fn entry_problem(problem: entries.Problem) -> Text {
  match problem {
    :bad_entry(word) => "{word} isn't a reading in whole micro-ohms, such as 3510 or 7=3510"
    :repeated(position) => "position {position} is given twice"
    :mixed_forms => "give a position with every reading, or with none"
    :no_readings => "the round has no readings"
  }
}

pub fn reason(reason: Reason, local: Zone) -> Text {
  match reason {
    :name(error) => name_error(error)
    :rule(broken) => refusal(broken, local)
  }
}

pub fn name_error(error: NameError) -> Text {
  match error {
    :no_such_string(name) => "there's no string called {name}"
    :name_taken(name) => "there's already a different string called {name}"
  }
}

pub fn refusal(refusal: Refusal, local: Zone) -> Text {
  match refusal {
    :no_such_position(number, size) => "there's no position {number}: the string ends at {size}"
    :wrong_count(listed, size) =>
      "expected one entry for each of {size} positions, but got {listed} (- skips one)"
    :before_first_jar(number) => "position {number} had no jar yet at that time"
    :different_reading(number, recorded) =>
      "position {number} already has a reading of {recorded} at that time"
    :no_such_reading(number) => "position {number} has no reading at that time"
    :swap_too_early(number, installed_at) => {
      time = times.format(installed_at, local)
      "the jar in position {number} was installed at {time}, so a swap has to be later"
    }
    :swap_before_reading(number, taken_at) => {
      time = times.format(taken_at, local)
      "the jar in position {number} has a reading at {time}. If that's of the new jar, strike it first"
    }
    :no_such_swap(number) => "position {number} has no swap at that time"
    :no_such_round => "the string has no reading at the time given by --from"
  }
}

pub fn storage_problem(problem: storage.Problem) -> Text {
  match problem {
    :no_ledger => "there's no ledger in that folder (add-string starts one)"
    :missing_file(name) => "the ledger can't be opened: its file {name} is missing"
    :unreadable(reason) => "the ledger can't be opened: {reason}"
    :not_saved(reason) => "nothing was recorded: {reason}"
    :maybe_saved(reason) =>
      "the change may not be recorded, so run the same command again: {reason}"
  }
}
