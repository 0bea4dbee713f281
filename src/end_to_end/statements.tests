// What a run saves, and that it saves all of it or nothing.
import csv
import random
import tasks
import time
import server/scenarios { Peers, read_file, run_command, write_file }
import /src/allocation
import /src/bill { Amount, Name, Team }
import /src/generated { any_charge, any_inventory, any_timeline }
import /src/samples { bill_of, child_of, owned, used_by }
import /src/inventory { Units }
import /src/summary
import ./runs { command, expect_totals, files_of_run, policy_command, saved_rows, with_services }
import ./services { Services, december, mixed_bill, monthly }

with scenarios
with Peers = mixed_bill()

test "each team's statement is saved under its name" {
  with_services(() => {
    expect run_command(command).exit_code == 0
    [totals, ads, search, unassigned, _] = files_of_run(1) else panic("there are five files")
    expect csv.rows(totals, ',')[1] == ["ads", "90.33", "USD", "2026-12", "r1", "team-ads.csv"]
    trail = "disk > project (parent); project > vm (parent); vm > team"
    expect csv.rows(ads, ',')[2][8..10] == ["7.00", "{trail} ads (owner)"]
    expect csv.rows(search, ',')[2][8..10] == ["3.00", "{trail} search (owner)"]
    expect unassigned.contains("caught in a circle of rules: ci, logs")
  })
}

test "the order of a usage's teams decides who gets an odd cent" {
  (amount, teams, totals) = each(
    (Amount(1), "ads data search", "ads 0.33, data 0.33, search 0.34"),
    (1, "search data ads", "ads 0.34, data 0.33, search 0.33"),
    (0.01, "search ads", "ads 0.01, search 0.00"),
  )
  usage = used_by(teams.words().map(team => (Team(team), Units(1))))
  with Peers = december([monthly("c1", "logs", amount)], [("logs", [usage])]) {
    with_services(() => {
      expect_totals("{totals}, - 0.00")
      expect saved_rows("breakdown.csv").map(row => "{row[0]} {row[2]}").join(", ") == totals
    })
  }
}

test "the order of a usage's resources decides the order of a trail" {
  (users, first, second) = each(("ci a b", "b", "a"), ("ci b a", "a", "b"))
  services = december(
    [monthly("c1", "logs", 300)],
    [
      ("logs", [used_by(resources: users.words().map(id => (Name(id), Units(1))))]),
      ("ci", [child_of("logs")]),
      ("a", [owned("ads")]),
      ("b", [owned("ads")]),
    ],
  )
  with Peers = take services {
    with_services(() => {
      expect_totals("ads 200.00, - 100.00")
      expect saved_rows("unassigned.csv")[0][10] == "caught in a circle of rules: ci, logs"
      expect saved_rows("team-ads.csv")[0][8..10] == [
        "200.00",
        "logs > {first} (used 1 of 3); logs > {second} (used 1 of 3); "
          + "{first} > team ads (owner); {second} > team ads (owner)",
      ]
    })
  }
}

fn fine_from(text: Str) -> Int? {
  (whole, fraction) = text.cut('.')
  "{whole}{(try fraction).pad_end(12, '0')}".to_int()
}

// The allocation is compared with a model in allocation.tests. This covers what's on either side of
// it: the pages, the lookups and their trimming, and the files.
test "the files have the shares that the whole inventory gives, for any bill" (seed: u64) {
  set_time_limit(120s)
  var rng = random.new(seed)
  timeline = any_timeline(edit rng, is_hourly: false)
  known = any_inventory(edit rng, timeline)
  charges = List.filled_by(1 + rng.below(3), at => any_charge(edit rng, timeline, "c{at}"))
  statements = allocation.allocate(bill_of(charges), known)

  with Peers = Services(charges, known) {
    with_services(() => {
      expect run_command(command).exit_code == 0
      totals = saved_rows("totals.csv")
      expect totals.size == statements.size
      for at, statement in statements {
        expect totals[at][..2] == [statement.team else "", "{statement.total}"]
        rows = saved_rows(totals[at][5])
        expect rows.size == statement.shares.size + 2
        for index, share in statement.shares {
          row = rows[index]
          line = charges[share.line]
          expect row[0] == line.id and row[1] == line.resource and row[5] == "{line.amount}"
          expect [3, 4, 6, 7].map(column => time.parse(row[column]))
            == [line.start, line.end, share.start, share.end]
          expect fine_from(row[8]) == Int(share.amount) and row[9] == share.route.trail()
          expect row[10]
            == if share.route.payer is :nobody(why) { summary.explain(why) } else { "" }
        }

        column = rows.filter_map(row => fine_from(row[8]))
        expect column[..rows.size - 1].sum() == column[rows.size - 1]
        expect rows[rows.size - 1][8] == "{statement.total}"
      }
    })
  }
}

test "a later run leaves the earlier statements alone, and keeps nothing of an old draft" {
  Peers.reissue_after_pages = [4]
  with_services(() => {
    expect run_command(command).exit_code == 0
    first = files_of_run(1)
    write_file("out/2026-12/.draft/team-gone.csv", "old")
    expect run_command(command).stdout.ends_with("out/2026-12/run-2\n")
    expect files_of_run(1) == first and files_of_run(2)[0].contains("ads,91.03,USD,2026-12,r2")
    expect read_file("out/2026-12/run-2/team-gone.csv") is none
  })
}

test "runs at the same time each get a whole folder" {
  with_services(() => {
    results = simulate(only: [], () => tasks.map_index(3, _ => run_command(command)))
    expect results.all(result => result.exit_code == 0)
    expect files_of_run(1).size == 5
    expect files_of_run(2) == files_of_run(1) and files_of_run(3) == files_of_run(1)
  })
}

test "whatever fails, a run's statements are all there and right, or none are" {
  set_time_limit(120s)
  arguments: Str = each(command, policy_command)
  with_services(() => {
    write_file("policy.json", `{"lines": [{"starts_with": "", "by_cost": true}]}`)
    expect run_command(arguments).exit_code == 0
    right = files_of_run(1)

    result = simulate(() => run_command(arguments))
    expect files_of_run(1) == right
    expect files_of_run(2) == right or (files_of_run(2).is_empty() and result.exit_code != 0)

    next = if files_of_run(2).is_empty() { 2 } else { 3 }
    expect run_command(arguments).exit_code == 0 and files_of_run(next) == right
  })
}
