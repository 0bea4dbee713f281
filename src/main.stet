// hosting-bill MONTH
//
// Downloads a month's hosting bill. BILLING_URL says where the provider's API is, and BILLING_TOKEN
// is its token.
import cli
import io
import time
import ./provider

// Divides a month's hosting bill among teams.
data Options {
  month: time.YearMonth,  // the month of the bill, such as 2026-12
}

Options is cli.Cli { month as "MONTH" }

table Problem | exit_code: u8 {
  bad_answer  | 1
  bad_setting | 2
  not_written | 3
}

data Failure { problem: Problem, message: LogLine }

fn run(options: Options) {
  billing = provider.configured() catch e { fail Failure { problem: :bad_setting, message: "{e}" } }

  bill = billing.download(options.month) catch e {
    fail Failure { problem: :bad_answer, message: "can't get the bill: {e}" }
  }

  io.write_stdout("{bill.charges.size} lines, {bill.header.total}\n") catch e {
    fail Failure { problem: :not_written, message: "can't print the summary: {e}" }
  }
}

fn main() -> u8 {
  options = cli.read<Options>("hosting-bill") catch e { return cli.report(e) }
  run(options) catch failure {
    return io.report(failure.problem.exit_code, "hosting-bill: {failure.message}")
  }

  0
}
