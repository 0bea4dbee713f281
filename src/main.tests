// The command line and the exit codes. The other tests of the whole command are in end_to_end/.
import server/scenarios { Peers, start_command, write_file }
import ./end_to_end/runs { command, expect_failure, files_of_run, with_services }
import ./end_to_end/services { mixed_bill }

with scenarios
with Peers = mixed_bill()

test "a wrong month or a missing setting exits with 2" {
  scenarios.run(main, autostart: false, () => {
    expect_failure(["MONTH"], exit_code: 2, arguments: command.replace("12", "13"))
    expect_failure(["BILLING_URL isn't set"], exit_code: 2)
  })
}

test "a folder that can't be made exits with 3" {
  with_services(() => {
    write_file("taken", "")
    expect_failure(["can't save the statements"], exit_code: 3, arguments: "2026-12 --out taken")
  })
}

test "a summary that can't be printed exits with 4, and the statements stay" {
  with_services(() => {
    process = start_command(command)
    process.close_output()
    expect process.wait_for_exit(1m) == 4 and files_of_run(1).size == 5
  })
}
