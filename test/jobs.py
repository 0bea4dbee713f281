#!/usr/bin/env python3
"""Checks that jobs behind a circle change no file, and cost about what it takes to look them up.

Machines hand their costs to logs, which is in a circle with ci. The jobs use ci, so no money
reaches them. The measure is CPU time, against the same bill with no jobs.
"""
import hashlib
import os
import pathlib
import resource
import shutil

from services import charge, period, run

# This is for looking the jobs up, and for noise.
allowance_seconds = 1


def divide(machines, jobs, times_of_ci):
    """Returns the CPU time, the summary and each file's hash."""
    charges = [charge(f"c{at}", f"vm-{at}", 10000) for at in range(machines)]
    users = {"resources": {id: 1 for id in ["logs", *jobs]}}
    histories = {
        **{line["resource"]: [period(parent="logs")] for line in charges},
        "logs": [period(usage={"teams": {"ads": 50, "search": 45}, "resources": {"ci": 5}})],
        "ci": [period(start, end, usage=users) for start, end in times_of_ci],
        **jobs,
    }
    before = resource.getrusage(resource.RUSAGE_CHILDREN).ru_utime
    summary = run(os.environ["PROGRAM"], charges, histories, "out", page_size=20000)
    seconds = resource.getrusage(resource.RUSAGE_CHILDREN).ru_utime - before
    files = {path.name: hashlib.sha256(path.read_bytes()).digest()
             for path in pathlib.Path("out").rglob("*.csv")}
    shutil.rmtree("out")
    return seconds, summary, files


def check(name, machines, job_count, history_of, times_of_ci=((0, None),)):
    jobs = {f"job-{number}": history_of(number) for number in range(job_count)}
    usual, *expected = divide(machines, {}, times_of_ci)
    seconds, summary, files = divide(machines, jobs, times_of_ci)
    print(f"{seconds:5.1f} s, and {usual:.1f} s with no jobs: {name}")
    assert [summary, files] == expected
    for part, payer in [(50, "ads"), (45, "search"), (5, "caught in a circle of rules: ci, logs")]:
        assert f"{machines * part:,}.00  {payer}\n" in summary, summary
    assert seconds < 2 * usual + allowance_seconds


check("jobs that start ten minutes apart", 20, 4000, lambda n: [period(n / 6, owner="ads")])
check("many machines", 30_000, 4000, lambda _: [period(owner="ads")])
check("a period of ci for each hour", 1000, 500, lambda _: [period(owner="ads")],
      times_of_ci=[(at, at + 1) for at in range(744)])
