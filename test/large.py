#!/usr/bin/env python3
# Runs the built program on a large journal, and on one paper with a very long review.
import json
import os
import subprocess
from pathlib import Path

DEMO = Path(__file__).resolve().parent.parent / "demo"


def run(command, *arguments):
    line = [os.environ["PROGRAM"], command, DEMO / "rules.json", "history", *arguments]
    return subprocess.run(line, check=True, capture_output=True, text=True, timeout=50).stdout


def test_many_papers(count):
    events = [line for line in (DEMO / "history.jsonl").open(encoding="utf-8") if "M-17" in line]
    with open("history", "w", encoding="utf-8") as history:
        for event in events:
            history.writelines(event.replace("M-17", f"P{n}") for n in range(count))
    assert run("editor", "--on", "2025-09-01").count("ESCALATED") == count
    assert run("editor", "--on", "2026-01-01").count("Version 2, accepted") == count
    assert "was accepted" in run("author", f"P{count - 1}", "--on", "2026-01-01")


def test_long_review(size):
    names = [f"s{n}" for n in range(size)]
    sections = [{"name": name, "kind": "proof"} for name in names]
    events = [dict(event="submit", title="Long", authors=["A"], sections=sections)]
    for name in names:
        objection = dict(id=name, severity="major", section=name, text="Why?")
        events.append(dict(event="invite", referee=f"R{name}"))
        events.append(dict(event="report", referee=f"R{name}", version=1, checked=[name], objections=[objection]))
    for version in range(2, 22):
        events.append(dict(event="decide", decision="revise"))
        events.append(dict(event="revise", sections=sections))
        for name in names:
            events.append(dict(event="renew", referee=f"R{name}", from_version=version - 1, to_version=version))
    with open("history", "w") as history:
        history.writelines(json.dumps(dict(date="2025-01-01", paper="P", **event)) + "\n" for event in events)
    standing = run("editor", "--on", "2025-01-01")
    assert standing.count("is unresolved") == size and "UNCHECKED" not in standing
    assert run("author", "P", "--on", "2025-01-01").count("major, on section") == size


test_many_papers(20_000)
test_long_review(1_000)
