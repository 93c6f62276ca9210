#!/usr/bin/env python3
"""Fills a ledger with 120 MB of the longest entries, and checks that it can still be read, and
that a revision can be taken back from behind as many again."""
from serving import call, promise, server

TASKS, ENTRIES = 300, 1000

with server():
    calendar = {"start": "2100-12-31", "workweek": "every_day"}
    project = call("projects/create", settings={"name": "Babel", "calendar": calendar})
    tasks = []
    for n in range(TASKS):
        was = {"title": f"{n}".ljust(100, "😀"), "owner": 0, "days": 1, "prerequisites": []}
        tasks.append(call("planning/add", id=project, details=was))
    promise(project)

    # The last task waits for all the others and then for none, so each entry has all their titles.
    def relink(times):
        versions = [was, {**was, "prerequisites": tasks[:-1]}]
        for n in range(times):
            change = {"was": versions[n % 2], "now": versions[1 - n % 2]}
            call("planning/update", id=project, task_id=tasks[-1], details=change, reason="Again")

    relink(ENTRIES)
    [total] = call("overview/get", id=project)["totals"]
    assert total["lost"] == total["won_back"] == ENTRIES // 2
    assert call("ledger/lines", id=project, task_id=tasks[0])["lines"] == []

    numbers, through = [], None
    while through != 0:
        excerpt = call("ledger/lines", id=project, through=through)
        numbers = [line["number"] for line in excerpt["lines"]] + numbers
        through = numbers[0] - 1
        assert excerpt["has_earlier"] == (through > 0)
    assert numbers == list(range(1, ENTRIES + 1))

    # A take-back has to look at every entry since its revision.
    seen = {"task_id": tasks[0], "days": 1}
    assert call("revisions/revise", id=project, seen=seen, days=999, reason="Typo") == 998
    relink(ENTRIES)
    assert call("take_backs/take_back", id=project, number=ENTRIES + 1, reason="Oops") == -998
    assert [row["task_id"] for row in call("overview/get", id=project)["totals"]] == [tasks[-1]]
