#!/usr/bin/env python3
"""Checks that no shape of inventory or policy takes far more work than its size calls for.

The measure is CPU time for each byte that's read or written, as a multiple of a plain bill's on the
same machine. The shapes are large enough that work which grows as a square is well over the limit.
"""
import json

from services import charge, hour, period
from workloads import behind_a_circle, cluster, measure, used_by

max_multiple = 15
users = [f"namespace-{number}" for number in range(4000)]
minutes = [(number / 60, (number + 1) / 60) for number in range(744 * 60)]


def plain():
    charges = [charge(f"c{at}", f"vm-{at}", 100) for at in range(50_000)]
    return charges, {line["resource"]: [period(owner="ads")] for line in charges}


def many_users():
    return cluster(40, {"cluster": used_by(users), **{id: [period(owner="ads")] for id in users}})


def many_unknown_users():
    return cluster(40, {"cluster": used_by(users)})


def circle_left_by_many_steps():
    children = {id: [period(parent="cluster")] for id in users}
    return cluster(40, {"cluster": used_by(users), **children})


def circle_entered_at_many_resources():
    children = {id: [period(parent="mesh")] for id in users}
    return cluster(40, {"cluster": used_by(users), "mesh": used_by(users), **children})


def many_small_circles():
    return cluster(40, {"cluster": used_by(users), **{id: used_by([id]) for id in users}})


def users_behind_a_circle_that_changes_hourly():
    hours = [(at, at + 1) for at in range(744)]
    owners = {id: [period(owner="ads")] for id in users}
    return behind_a_circle(2, users, owners, times_of_cluster=hours)


def changing_circle_behind_a_circle():
    children = {id: [period(at / 6, parent="pool")] for at, id in enumerate(users)}
    return behind_a_circle(2000, users, {"pool": used_by(users), **children})


def users_that_join_the_circle_after_the_charges():
    children = {id: [period(at / 6, parent="project")] for at, id in enumerate(users)}
    project = [period(0, 744, owner="ads"), period(744, parent="cluster")]
    charges, histories = behind_a_circle(2000, users, {"project": project, **children})
    return [*charges, charge("late", "vm-0", 1, 744, 744)], histories


def users_that_nearly_join_the_circle():
    """Each leaves its parent just as that starts to lead back to the cluster."""
    histories = {}
    for at, id in enumerate(users, 1):
        histories[id] = [period(0, at / 6, parent=f"task-{at}")]
        histories[f"task-{at}"] = [period(at / 6, parent="cluster")]
    return behind_a_circle(2000, users, histories)


def long_history():
    return cluster(1, {"cluster": [period(start, end, owner="ads") for start, end in minutes]})


def long_history_newest_first_and_many_lines():
    charges = [charge(f"c{at}", "vm", 1, start, end) for at, (start, end) in enumerate(minutes)]
    return charges, {"vm": [period(start, end, owner="ads") for start, end in reversed(minutes)]}


def records_that_are_never_closed():
    return cluster(1, {"cluster": [period(start, owner="ads") for start, _ in minutes]})


def one_record_that_overlaps_many():
    brief = [period(start, end, owner="search") for start, end in minutes[::2]]
    return cluster(1, {"cluster": [period(owner="ads"), *brief]})


def a_rule_for_each_of_many_unknown_users():
    rules = [{"id": id, "start": hour(at % 744), "teams": {"ads": 1}}
             for at, id in enumerate(users)]
    return *many_unknown_users(), {"resources": rules}


def a_rule_for_every_minute_and_many_lines():
    charges = [charge(f"c{at}", "vm", 1, start, end) for at, (start, end) in enumerate(minutes)]
    rules = [{"id": "vm", "start": hour(start), "end": hour(end), "teams": {"ads": 1}}
             for start, end in reversed(minutes)]
    return [*charges, charge("month", "vm", 100)], {}, {"resources": rules}


def many_lines_divided_by_cost():
    charges, histories = plain()
    taxes = [charge(f"tax-{at}", None, 1) for at in range(50_000)]
    return charges + taxes, histories, {"lines": [{"starts_with": "", "by_cost": True}]}


def a_description_for_every_line():
    charges, histories = cluster(50_000, {"cluster": [period(usage={"teams": {"a": 1, "b": 2}})]})
    return [{**line, "description": f"Compute {line['id']}"} for line in charges], histories


def seconds_per_byte(charges, histories, policy=None):
    found = measure(charges, histories, policy)
    return found.cpu_seconds / (len(json.dumps([charges, histories, policy])) + found.bytes_written)


usual = seconds_per_byte(*plain())
too_slow = []
for shape in [
    many_users,
    many_unknown_users,
    circle_left_by_many_steps,
    circle_entered_at_many_resources,
    many_small_circles,
    users_behind_a_circle_that_changes_hourly,
    changing_circle_behind_a_circle,
    users_that_join_the_circle_after_the_charges,
    users_that_nearly_join_the_circle,
    long_history,
    long_history_newest_first_and_many_lines,
    records_that_are_never_closed,
    one_record_that_overlaps_many,
    a_rule_for_each_of_many_unknown_users,
    a_rule_for_every_minute_and_many_lines,
    many_lines_divided_by_cost,
    a_description_for_every_line,
]:
    multiple = seconds_per_byte(*shape()) / usual
    print(f"{multiple:6.1f}  {shape.__name__}")
    if multiple > max_multiple:
        too_slow.append(shape.__name__)

assert not too_slow, too_slow
