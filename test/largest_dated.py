#!/usr/bin/env python3
"""Gives the built server the largest plan with a date on every task, reports on it by date, kills
it, and checks that the finished tasks stayed put."""
from datetime import date, timedelta

from serving import call, outcome, promise, server

TASKS, DAYS, START = 300, 999, date(2000, 1, 1)


def day(number):
    return str(START + timedelta(number))


def report(route, task, days, last_day):
    seen = {"task_id": task, "days": days}
    return call(f"revisions/{route}", id=project, seen=seen, last_day=last_day, reason="x" * 500)


with server():
    calendar = {"start": day(0), "workweek": "every_day"}
    project = call("projects/create", settings={"name": "Pyramid", "calendar": calendar})
    tasks = []
    for n in range(TASKS):
        last = {"title": f"Task {n}", "owner": 0, "days": DAYS, "prerequisites": tasks[:]}
        last["not_before"] = day(0)
        tasks.append(call("planning/add", id=project, details=last))
    promise(project)

    # The first few tasks have long been overdue, and each finishes a day early.
    assert "“Task 0”" in outcome(report, "revise_by_date", tasks[-1], DAYS, day(TASKS * DAYS - 2))
    for n in range(5):
        assert report("finish", tasks[n], DAYS, day((n + 1) * (DAYS - 1) - 1)) == -1
    call("revisions/reopen", id=project, task_id=tasks[0])
    assert "would move “Task 1”" in outcome(report, "finish", tasks[0], DAYS - 1, day(DAYS - 1))
    assert report("finish", tasks[0], DAYS - 1, day(DAYS - 2)) == 0

    # The last task's date is still long before it could start, so moving that costs nothing.
    change = {"was": last, "now": {**last, "not_before": "2100-12-31"}}
    call("planning/update", id=project, task_id=tasks[-1], details=change, reason="Later")

with server():
    forecast = call("forecast/get", id=project)
    assert [line["moved"] for line in call("ledger/lines", id=project)["lines"]] == [-1] * 5 + [0]
    ends = [row["span"]["end"] for row in forecast["tasks"] if row["task"]["is_finished"]]
    assert ends == [(n + 1) * (DAYS - 1) for n in range(5)] and forecast["days_late"] == -5

    # The sixth can run five days over, since that's what the others won back.
    [card] = call("home/cards")
    assert card["at_risk_after"] == day(6 * DAYS - 1)
