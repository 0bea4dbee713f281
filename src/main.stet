// hosting-bill MONTH
//
// Divides a month's hosting bill among teams. BILLING_URL and INVENTORY_URL say where the two
// services are, and BILLING_TOKEN and INVENTORY_TOKEN are their tokens.
import cli
import io
import time
import ./allocation
import ./inventory_api
import ./provider
import ./summary

// Divides a month's hosting bill among teams.
data Options {
  month: time.YearMonth,  // the month of the bill, such as 2026-12
}

Options is cli.Cli { month as "MONTH" }

table Problem | exit_code: u8 {
  bad_answer  | 1
  bad_setting | 2
  not_written | 3
}

data Failure { problem: Problem, message: LogLine }

fn run(options: Options) {
  (billing, resources) = (provider.configured(), inventory_api.configured()) catch e {
    fail Failure { problem: :bad_setting, message: "{e}" }
  }

  bill = billing.download(options.month) catch e {
    fail Failure { problem: :bad_answer, message: "can't get the bill: {e}" }
  }

  inventory = resources.look_up(bill.charges.filter_map(charge => charge.resource)) catch e {
    fail Failure { problem: :bad_answer, message: "can't read the inventory: {e}" }
  }

  statements = allocation.allocate(bill, inventory)
  io.write_stdout(summary.text(options.month, bill.header, statements)) catch e {
    fail Failure { problem: :not_written, message: "can't print the summary: {e}" }
  }
}

fn main() -> u8 {
  options = cli.read<Options>("hosting-bill") catch e { return cli.report(e) }
  run(options) catch failure {
    return io.report(failure.problem.exit_code, "hosting-bill: {failure.message}")
  }

  0
}
