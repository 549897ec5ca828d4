#!/usr/bin/env python3
# Runs the built program on a large journal, on very long reviews and papers, and on centuries of mail.
import json
import os
import subprocess
from datetime import date, timedelta
from pathlib import Path

DEMO = Path(__file__).resolve().parent.parent / "demo"


def run(command, *arguments):
    line = [os.environ["PROGRAM"], command, DEMO / "rules.json", "history", *arguments]
    return subprocess.run(line, check=True, capture_output=True, text=True, timeout=50).stdout


def mistake():
    try:
        run("editor")
    except subprocess.CalledProcessError as error:
        assert error.returncode == 1
        return error.stderr
    raise AssertionError("the history was taken")


def write_history(entries):
    with open("history", "w") as history:
        history.writelines(json.dumps(entry) + "\n" for entry in entries)


# Each revision ends a day, so that the next one isn't taken for a copy of it.
def write_paper(events):
    day = date(2025, 1, 1)
    entries = []
    for event in events:
        entries.append(dict(date=str(day), paper="P", **event))
        day += timedelta(days=event["event"] == "revise")
    write_history(entries)


def test_many_papers(count):
    entries = map(json.loads, (DEMO / "history.jsonl").read_text(encoding="utf-8").splitlines())
    write_history(dict(entry, paper=f"P{n}") for entry in entries if entry["paper"] == "M-17" for n in range(count))
    assert run("editor", "--on", "2025-09-01").count("ESCALATED") == count
    assert run("editor", "--on", "2026-01-01").count("Version 2, accepted") == count
    assert "was accepted" in run("author", f"P{count - 1}", "--on", "2026-01-01")


def test_long_review(size):
    names = [f"s{n}" for n in range(size)]
    sections = [{"name": name, "kind": "proof"} for name in names]
    events = [dict(event="submit", title="Long", authors=["A"], sections=sections)]
    for name in names:
        objection = dict(id=name, severity="major", section=name, text="Why?")
        events.append(dict(event="invite", referee=f"R{name}"))
        events.append(dict(event="report", referee=f"R{name}", version=1, checked=[name], objections=[objection]))
    for version in range(2, 22):
        events.append(dict(event="decide", decision="revise"))
        events.append(dict(event="revise", sections=sections))
        for name in names:
            events.append(dict(event="renew", referee=f"R{name}", from_version=version - 1, to_version=version))
    write_paper(events)
    standing = run("editor", "--on", "2025-02-01")
    assert standing.count("is unresolved") == size and "UNCHECKED" not in standing
    assert run("author", "P", "--on", "2025-02-01").count("major, on section") == size


# Each section uses the next, and the last uses the first, so a change to one affects them all.
def circle(names):
    return [dict(name=name, kind="proof", uses=[used]) for name, used in zip(names, names[1:] + names[:1])]


def test_long_circle(size):
    names = [f"s{n}" for n in range(size)]
    submit = dict(event="submit", title="Long", authors=["A"], sections=circle(names))
    write_paper([submit, dict(event="revise", sections=circle(names), changed=names[-1:])])
    standing = run("editor", "--on", "2025-02-01")
    assert standing.count(", rests on a change in version 2") == size - 1
    assert standing.count(", changed in version 2") == 1


def test_long_repeat(size):
    names = [f"s{n}" for n in range(size)]
    submit = dict(event="submit", title="Long", authors=["A"], sections=circle(names))
    revisions = [dict(event="revise", sections=circle(names), changed=changed) for changed in (names[1:], names, names[::-1])]
    write_history(dict(date="2025-01-01", paper="P", **event) for event in [submit, *revisions])
    assert "line 4: the paper's previous revision has the same" in mistake()


def test_many_rewrites(size, last_version):
    names = [f"s{n}" for n in range(size)]
    events = [dict(event="submit", title="Long", authors=["A"], sections=circle(names))]
    for name in names:
        objection = dict(id=name, severity="major", section=name, text="Why?")
        events.append(dict(event="invite", referee=f"R{name}"))
        events.append(dict(event="report", referee=f"R{name}", version=1, checked=[name], objections=[objection]))
    for version in range(2, last_version + 1):
        events += [dict(event="resolve", referee=f"R{name}", objection=name, version=version - 1) for name in names]
        events.append(dict(event="revise", sections=circle(names), changed=names[:1]))
        events += [dict(event="renew", referee=f"R{name}", from_version=1, to_version=version) for name in names]
    write_paper(events)
    standing = run("editor", "--on", "2025-02-01")
    assert standing.count("UNCHECKED") == standing.count(f"reopened by version {last_version}:") == size
    assert all(f"R{name}, for a report, due 2025-05-01, to read again: {name}\n" in standing for name in names)


def test_much_mail(count):
    days = [str(date(2025, 1, 1) + timedelta(days=n)) for n in range(count)]
    sections = [{"name": "s", "kind": "proof"}]
    objection = dict(id="gap", severity="major", text="Why?")
    events = []
    for paper in "PQ":
        events.append(dict(date="2024-01-01", paper=paper, event="submit", title="T", authors=["A"], sections=sections))
        events.append(dict(date="2024-01-01", paper=paper, event="invite", referee="R"))
    events.append(dict(date="2024-01-01", paper="P", event="withdraw"))
    for day in days:
        events.append(dict(date=day, paper="P", event="report", referee="R", version=1, objections=[objection]))
        events += [dict(date=day, paper="Q", event="remind", party={"referee": "R"})] * 2
    write_history(events)
    late = [f"Late report from R on {day}, with 1 major objection" for day in days]
    assert run("editor", "P").splitlines()[2:] == late
    assert f"{count:,} reminders unanswered" in run("editor", "Q")
    assert run("author", "P") == "Version 1, received 2024-01-01\nThe paper was withdrawn.\n"


# The note nearly names each referee, and is searched at the decision and at each later invitation.
def test_long_note(repeats, referees):
    words = [f"R{n}0000" for n in range(referees * 2)] * repeats
    invitations = [dict(event="invite", referee=f"R{n}") for n in range(referees * 2)]
    submit = dict(event="submit", title="T", authors=["A"], sections=[dict(name="s", kind="proof")])
    report = dict(event="report", referee="R0", version=1)
    decision = dict(event="decide", decision="revise", note=" \n".join(words))
    write_paper([submit, *invitations[:referees], report, decision, *invitations[referees:]])
    assert run("author", "P").splitlines()[2:] == ["Note from the editor, 2025-01-01: " + " ".join(words)]


# The note has each name's letters in each order, but inside longer words, until its very end.
def test_near_names(repeats, referees):
    names = [f"José García {n}" for n in range(referees)]
    near = "".join(f"xJose Garcia {n}, xGarcia {n} Josex, {n} Jose Garciax. " for n in range(referees)) * repeats
    submit = dict(event="submit", title="T", authors=["A"], sections=[dict(name="s", kind="proof")])
    events = [submit, *(dict(event="invite", referee=name) for name in names), dict(event="report", referee=names[0], version=1)]
    write_paper([*events, dict(event="decide", decision="revise", note=near)])
    assert run("author", "P").endswith(near.strip() + "\n")
    write_paper([*events, dict(event="decide", decision="revise", note=f"{near}({referees - 1}) jose.garcia")])
    assert f"names {names[-1]}, and may not" in mistake()


def test_many_referees(count):
    submit = dict(event="submit", title="T", authors=["A"], sections=[dict(name="s", kind="proof")])
    names = [f"José García {n}" for n in range(count)] + [f"JoseGarcia{count - 1}"]
    write_paper([submit, *(dict(event="invite", referee=name) for name in names)])
    assert f"line {count + 2}: this referee's name was first spelled {names[-2]}\n" in mistake()


test_many_papers(20_000)
test_long_review(1_000)
test_long_circle(100_000)
test_long_repeat(100_000)
test_many_rewrites(1_000, 21)
test_much_mail(100_000)
test_long_note(6_000, 10)
test_near_names(1_000, 20)
test_many_referees(20_000)
