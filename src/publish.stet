// Saves a run's statements in a new folder, which appears complete or not at all.
import io
import time { YearMonth }
import ./allocation { Statement }
import ./bill { Bill }
import ./sheets

// Returns the folder, which is OUT/MONTH/run-N. An earlier run's statements may have been sent out
// already, so they're never replaced.
pub fn save(out: Path, month: YearMonth, bill: Bill, statements: [Statement]) -> Path {
  runs: Path = "{out}/{month}"
  io.make_folders(runs)
  _lock = io.lock("{runs}/")

  // A run that was killed may have left its draft behind.
  draft: Path = "{runs}/.draft"
  io.remove_tree(draft)
  folder: Path = "{runs}/run-{last_run(io.list_names(runs)) + 1}"
  write_files(draft, month, bill, statements)
  io.rename_new(draft, folder)
  folder
}

fn write_files(folder: Path, month: YearMonth, bill: Bill, statements: [Statement]) {
  io.make_folders(folder)
  names = sheets.file_names(statements)
  for at, statement in statements {
    io.save_with("{folder}/{names[at]}", add => sheets.write_statement(month, bill, statement, add))
  }

  io.save("{folder}/totals.csv", sheets.totals(month, bill.header, statements, names))
}

fn last_run(names: [Text]) -> Int {
  numbers = names.filter_map(name => u32.of(try (try name.strip_prefix("run-")).parse_digits(10)))
  numbers.max() else 0
}

expect last_run([]) == 0
expect last_run(["run-10", "run-9", "run-x", "notes", "run-9223372036854775807"]) == 10
