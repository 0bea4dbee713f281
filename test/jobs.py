#!/usr/bin/env python3
"""Checks that jobs behind a circle change no file, and cost about what it takes to look them up.

The measure is CPU time, against the same bill with no jobs.
"""
from services import period
from workloads import all_month, behind_a_circle, measure

# This is for looking the jobs up, and for noise.
allowance_seconds = 1

# With ci's unit, these make 20.
teams = {"ads": 10, "search": 9}
percents = {"ads": 50, "search": 45, "caught in a circle of rules: ci, cluster": 5}


def check(name, machines, job_count, history_of, times_of_ci=all_month):
    def divide(jobs):
        return measure(*behind_a_circle(machines, jobs, jobs, teams, times_of_ci=times_of_ci))

    usual = divide({})
    found = divide({f"job-{number}": history_of(number) for number in range(job_count)})
    print(f"{found.cpu_seconds:5.1f} s, and {usual.cpu_seconds:.1f} s with no jobs: {name}")
    assert (found.summary, found.file_hashes) == (usual.summary, usual.file_hashes)
    for payer, percent in percents.items():
        assert f"{machines * percent / 100:,.2f}  {payer}\n" in found.summary, found.summary
    assert found.cpu_seconds < 2 * usual.cpu_seconds + allowance_seconds


check("jobs that start ten minutes apart", 20, 4000, lambda n: [period(n / 6, owner="ads")])
check("many machines", 30_000, 4000, lambda _: [period(owner="ads")])
check("a period of ci for each hour", 1000, 500, lambda _: [period(owner="ads")],
      times_of_ci=[(at, at + 1) for at in range(744)])
