"""Builds bills with a large cluster, and measures what the program spends on a bill."""
import collections
import hashlib
import os
import pathlib
import resource
import shutil

from services import charge, period, run

all_month = [(0, None)]

Measure = collections.namedtuple("Measure", "cpu_seconds summary file_hashes bytes_written")


def measure(charges, histories, policy=None):
    before = resource.getrusage(resource.RUSAGE_CHILDREN).ru_utime
    summary = run(os.environ["PROGRAM"], charges, histories, "out", page_size=20000, policy=policy)
    seconds = resource.getrusage(resource.RUSAGE_CHILDREN).ru_utime - before
    files = list(pathlib.Path("out").rglob("*.csv"))
    hashes = {path.name: hashlib.sha256(path.read_bytes()).digest() for path in files}
    written = sum(path.stat().st_size for path in files)
    shutil.rmtree("out")
    return Measure(seconds, summary, hashes, written)


def used_by(ids, teams=None, times=all_month):
    usage = {"resources": {id: 1 for id in ids}, **({"teams": teams} if teams else {})}
    return [period(start, end, usage=usage) for start, end in times]


def cluster(machines, histories):
    """A month's line of 1.00 for each machine of a cluster."""
    charges = [charge(f"c{at}", f"vm-{at}", 100) for at in range(machines)]
    children = {line["resource"]: [period(parent="cluster")] for line in charges}
    return charges, {**histories, **children}


def behind_a_circle(machines, jobs, histories, teams=None,
                    times_of_cluster=all_month, times_of_ci=all_month):
    """The cluster is in a circle with ci, so no money gets to the jobs, which use ci.

    ci has 1 unit of the cluster's usage. So does ads, unless `teams` gives the rest.
    """
    circle = {"cluster": used_by(["ci"], teams or {"ads": 1}, times_of_cluster),
              "ci": used_by(["cluster", *jobs], times=times_of_ci)}
    return cluster(machines, {**circle, **histories})
