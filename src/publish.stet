// Saves a run's statements in a new folder, which appears complete or not at all.
import io
import time { YearMonth }
import ./allocation { Statement }
import ./bill { Bill }
import ./sheets

// Returns the folder, which is OUT/MONTH/run-N. An earlier run's statements may have been sent out
// already, so they're never replaced.
pub fn save(
  out: Path,
  month: YearMonth,
  bill: Bill,
  statements: [Statement],
  policy: [u8]?,
) -> Path {
  // A folder only gets its name once its files have all been written, and never in another's place.
  claim before io.rename_new(from, _, _) { last write_files(folder: from) returned _ }
  claim if succeeds { io.rename_new(to: result) returned _ }

  // Nothing is removed or written but one draft, which starts empty, and only after taking the
  // lock.
  claim io.remove_tree.calls.size <= 1 and write_files.calls.size <= 1
  claim before io.remove_tree(_, _) { io.lock returned _ }
  claim before write_files(written, _, _, _, _) { io.remove_tree(path: written) returned _ }
  claim never uses files except [
    files.read,
    io.make_folders,
    io.lock,
    io.remove_tree,
    io.rename_new,
    write_files,
  ]

  runs: Path = "{out}/{month}"
  io.make_folders(runs)
  _lock = io.lock("{runs}/")

  // A run that was killed may have left its draft behind.
  draft: Path = "{runs}/.draft"
  io.remove_tree(draft)
  folder: Path = "{runs}/run-{last_run(io.list_names(runs)) + 1}"
  write_files(draft, month, bill, statements, policy)
  io.rename_new(draft, folder)
  folder
}

fn write_files(folder: Path, month: YearMonth, bill: Bill, statements: [Statement], policy: [u8]?) {
  claim if succeeds {
    io.save_with.calls.size == statements.size + 1
      and io.save.calls.size == if policy is none { 1 } else { 2 }
  }

  claim if succeeds { io.save_with never failed and io.save never failed }

  io.make_folders(folder)
  names = sheets.file_names(statements)
  for at, statement in statements {
    io.save_with("{folder}/{names[at]}", add => sheets.write_statement(month, bill, statement, add))
  }

  io.save("{folder}/totals.csv", sheets.totals(month, bill.header, statements, names))
  io.save_with("{folder}/breakdown.csv", add => {
    sheets.write_breakdown(month, bill, statements, add)
  })

  if policy is some(source) { io.save("{folder}/policy.json", source) }
}

fn last_run(names: [Text]) -> Int {
  numbers = names.filter_map(name => u32.of(try (try name.strip_prefix("run-")).parse_digits(10)))
  numbers.max() else 0
}

expect last_run([]) == 0
expect last_run(["run-10", "run-9", "run-x", "notes", "run-9223372036854775807"]) == 10
