// hosting-bill MONTH --out FOLDER [--policy FILE]
//
// Divides a month's hosting bill among teams. BILLING_URL and INVENTORY_URL say where the two
// services are, and BILLING_TOKEN and INVENTORY_TOKEN are their tokens.
import cli
import io
import time
import ./allocation
import ./inventory_api
import ./policy { Policy }
import ./policy_file
import ./provider
import ./publish
import ./summary

// Divides a month's hosting bill among teams.
data Options {
  month: time.YearMonth,  // the month of the bill, such as 2026-12
  out: cli.File,          // save the statements in FOLDER/MONTH/run-N
  policy: cli.File?,      // assign what the inventory can't by the rules in FILE
}

Options is cli.Cli {
  month as "MONTH", out as "--out FOLDER", policy as "--policy FILE"
}

table Problem | exit_code: u8 {
  bad_answer  | 1
  bad_setting | 2
  not_saved   | 3
  not_printed | 4
}

data Failure { problem: Problem, message: LogLine }

fn run(options: Options) {
  // What's saved is the division of the bill that was downloaded, by what was looked up for it.
  claim before publish.save(_, _, saved_bill, saved, _) {
    (last provider.Provider.download returned downloaded and identical(downloaded, saved_bill))
      and (last inventory_api.InventoryApi.look_up(_, lines) returned known
        and lines == saved_bill.charges
        and last allocation.allocate(divided, by, _) returned made
        and identical(divided, saved_bill)
        and identical(by, known.inventory)
        and made == saved)
  }

  // It's divided by the policy that's saved with it, or by no rules if none was given.
  claim before publish.save(_, _, _, _, saved_policy) {
    last allocation.allocate(_, _, applied) returned _
      and if options.policy is none {
        saved_policy is none and applied.resources.is_empty() and applied.lines.is_empty()
      } else {
        last policy_file.load returned loaded
          and identical(applied, loaded.policy)
          and saved_policy is some(source)
          and source == loaded.source
      }
  }

  // Nothing is downloaded, and so nothing is looked up or saved, unless the policy is good.
  claim before provider.Provider.download(_, _) {
    options.policy is none or policy_file.load returned _
  }

  given = options.policy.map(file => policy_file.load(file.path())) catch e {
    fail Failure { problem: :bad_setting, message: "can't use the policy: {e}" }
  }

  (billing, resources) = (provider.configured(), inventory_api.configured()) catch e {
    fail Failure { problem: :bad_setting, message: "{e}" }
  }

  bill = billing.download(options.month) catch e {
    fail Failure { problem: :bad_answer, message: "can't get the bill: {e}" }
  }

  found = resources.look_up(bill.charges) catch e {
    fail Failure { problem: :bad_answer, message: "can't read the inventory: {e}" }
  }

  rules = given?.policy else Policy.empty()
  statements = allocation.allocate(bill, found.inventory, rules)
  folder = publish.save(
    options.out.path(),
    options.month,
    bill,
    statements,
    given?.source,
  ) catch e {
    fail Failure { problem: :not_saved, message: "can't save the statements: {e}" }
  }

  for period in found.backward { Log.line("hosting-bill: warning: {period}") }

  report = summary.text(options.month, bill.header, statements, rules)
  io.write_stdout("{report}\nThe statements are in {folder}\n") catch e {
    fail Failure {
      problem: :not_printed,
      message: "the statements are in {folder}, but the summary can't be printed: {e}",
    }
  }
}

pub fn main() -> u8 {
  options = cli.read<Options>("hosting-bill") catch e { return cli.report(e) }
  run(options) catch failure {
    return io.report(failure.problem.exit_code, "hosting-bill: {failure.message}")
  }

  0
}
