#!/usr/bin/env python3
"""Gives the built server the largest plan that it allows, revises many tasks at once, kills it,
checks that the ledger still adds up, and takes the revisions back. Then it has the summary count
hundreds of entries again."""
from concurrent.futures import ThreadPoolExecutor
from datetime import date

from serving import call, outcome, promise, server

TASKS, DAYS = 300, 999


def add_task(project, prerequisites):
    title = f"Task {len(prerequisites)} ".ljust(100, "x")
    details = {"title": title, "owner": 0, "days": DAYS, "prerequisites": prerequisites}
    return call("planning/add", id=project, details=details)


def revise(project, task, was, days):
    seen = {"task_id": task, "days": was}
    return call("revisions/revise", id=project, seen=seen, days=days, reason="x" * 500)


def take_back(project, number):
    return call("take_backs/take_back", id=project, number=number, reason="x" * 500)


with server():
    calendar = {"start": "2100-12-31", "workweek": "every_day"}
    project = call("projects/create", settings={"name": "Cathedral", "calendar": calendar})

    # Each task waits for all those before it, which is the most work that a schedule can take.
    tasks = []
    for _ in range(TASKS):
        tasks.append(add_task(project, tasks))
    assert outcome(add_task, project, tasks) == "A plan can have up to 300 tasks."

    promise(project)
    with ThreadPoolExecutor(4) as pool:
        moves = list(pool.map(lambda task: revise(project, task, DAYS, DAYS - 2), tasks[:40]))
    assert moves == [-2] * 40

with server():
    forecast = call("overview/get", id=project)["forecast"]
    lines = call("ledger/lines", id=project)["lines"]
    distance = date.fromisoformat(forecast["launch"]) - date.fromisoformat(forecast["promised"])
    assert sum(line["moved"] for line in lines) == distance.days == -80
    assert len(forecast["chain"]) == TASKS

    # Half of the plan has to be routed around this one.
    middle = forecast["tasks"][TASKS // 2]["task"]
    call("planning/drop", id=project, seen=middle, reason="Cut")
    assert call("ledger/lines", id=project)["lines"][-1]["days_late"] == -80 - DAYS

    # A new one takes its place, and holds up that whole half.
    before, after = tasks[: TASKS // 2], tasks[TASKS // 2 + 1 :]
    details = {"title": "Spire", "owner": 0, "days": DAYS, "prerequisites": before}
    call("planning/add", id=project, details=details, reason="Back in", holds_up=after)
    assert call("ledger/lines", id=project)["lines"][-1]["days_late"] == -80

    # All at once, and each of them twice.
    with ThreadPoolExecutor(4) as pool:
        moves = list(pool.map(lambda n: outcome(take_back, project, 1 + n // 2), range(80)))
    too_late = "That revision has already been taken back."
    assert all({*moves[n : n + 2]} == {2, too_late} for n in range(0, 80, 2))
    summary = call("overview/get", id=project)
    assert summary["forecast"]["days_late"] == 0
    assert [line["moved"] for line in summary["latest_moves"]] == [-DAYS, DAYS]

    # The last two tasks run side by side, so the last one's length only matters under the mistake.
    last = summary["forecast"]["tasks"][-1]["task"]
    was = {key: last[key] for key in details}
    now = {**was, "prerequisites": [n for n in was["prerequisites"] if n != tasks[-2]]}
    change = {"was": was, "now": now}
    call("planning/update", id=project, task_id=tasks[-1], details=change, reason="Side by side")
    before_mistake = call("overview/get", id=project)
    assert revise(project, tasks[-2], DAYS, 1) == 0
    mistake = call("ledger/lines", id=project)["lines"][-1]["number"]
    for _ in range(200):
        assert revise(project, tasks[-1], DAYS, 9) == 9 - DAYS
        assert revise(project, tasks[-1], 9, DAYS) == DAYS - 9
    assert take_back(project, mistake) == 0
    summary = call("overview/get", id=project)
    assert all(summary[part] == before_mistake[part] for part in ["totals", "latest_moves"])
    assert call("ledger/lines", id=project, task_id=tasks[-1])["effect"] == -DAYS
