#!/usr/bin/env python3
"""Sends the largest tables that the limits allow through each route of the built program.

An argument sets how many of them share the reshaped question.
"""
import itertools, json, random, sys
from large_tables import A, B, C, first_of, large_questions, large_table
from service import call, running

TABLES = int(sys.argv[1]) if len(sys.argv) > 1 else 3


def grid(questions, names):
    """A row's `when` for each combination of these questions."""
    return [dict(zip(names, ([c] for c in case))) for case in itertools.product(*(questions[n] for n in names))]


def try_stranded_merge(team):
    """Settling pairs runs into the row limit, and following finishes the merge."""
    questions = {"site": ["north", "south"]} | {f"s{i}": list("abcde") for i in range(6)}
    team.add_questions(questions)
    rows = [
        {"when": when | {"site": [site]}, "message": f"{site} {i}"}
        for site, names in [("north", ["s0", "s1", "s2"]), ("south", ["s3", "s4", "s5"])]
        for i, when in enumerate(grid(questions, names))
    ]
    team.add_table("sites", {"title": "Sites", "questions": list(questions), "rows": rows})
    change = team.propose("/questions/site/merge", categories=["north", "south"], into="both")
    assert team.totals(change)["contradictions"] == 15_625

    for revision in itertools.count(1):
        skip = random.randrange(team.totals(change)["contradictions"])
        clash = team.review(change, "sites", f"?limit=1&skip={skip}")["contradictions"]["items"][0]
        body = {"revision": revision, "table_name": "sites", "rows": clash["rows"], "message": min(clash["messages"])}
        if call(team.ann, f"/changes/{change}/decisions", body, 200, 422).get("code") == "too_large":
            break

    revision = team.follow(change, "sites", "north", revision)
    draft = team.review(change, "sites")
    assert len(draft["after"]["rows"]) == 125 and draft["contradictions"]["total"] == 0
    assert team.totals(change)["changed_cases"] == 15_625
    team.publish(change, revision=revision)


def try_most_changed_outcomes(team):
    """No two of 100,000 combinations have the same pair of messages before and after."""
    questions = {f"m{i}": [str(c) for c in range(size)] for i, size in enumerate([50, 10, 50, 4])}
    team.add_questions(questions)

    def content(names, word):
        rows = [{"when": when, "message": f"{word} {i}".rjust(1000, "𝄞")} for i, when in enumerate(grid(questions, names))]
        return {"title": "Most", "questions": list(questions), "rows": rows}

    team.add_table("most", content(["m0", "m1"], "old"))
    change = team.propose("/tables/most/edit", based_on=1, content=content(["m2", "m3"], "new"))
    last = team.review(change, "most", "?skip=99950")["changed_outcomes"]
    assert (last["total"], len(last["items"]), team.totals(change)["changed_cases"]) == (100_000, 50, 100_000)


def try_largest_tables(team):
    questions = large_questions("q")
    first = first_of(questions)
    team.add_questions(questions)
    content = large_table(questions)
    for i in range(TABLES):
        team.add_table(f"t{i}", content)
    assert team.table("t0")["content"] == content
    call(team.rex, "/tables/t0/try", {"answers": content["examples"][0]["answers"]})

    clashing = team.propose("/tables/t0/edit", based_on=1, content=large_table(questions, str))
    assert team.review(clashing, "t0")["contradictions"]["total"] > 1000
    assert team.publish(clashing, 409)["code"] == "contradictions"

    # The draft asks another question in place of the last, so each of its gaps has to be traced back.
    team.add_questions({"extra": ["a" * 64, "b" * 64]})
    last = list(questions)[-1]
    swapped = json.loads(json.dumps(large_table(questions)).replace(last, "extra"))
    assert team.review(team.propose("/tables/t0/edit", based_on=1, content=swapped), "t0")["changed_outcomes"]["total"] > 1000

    # Each example of a table with one question stands for thousands of the draft's cases.
    examples = [{"name": str(i), "answers": {first: A}} for i in range(500)]
    small = {"title": "Small", "questions": [first], "rows": [], "examples": examples}
    team.add_table("small", small)
    grown = team.propose("/tables/small/edit", based_on=1, content=content)
    assert team.review(grown, "small")["changed_examples"]["total"] == 500

    # Every pair of these rows collides.
    rows = [{"when": {}, "message": str(i).rjust(1000, "𝄞")} for i in range(500)]
    worst = team.propose("/tables/t0/edit", based_on=1, content=content | {"rows": rows})
    assert team.review(worst, "t0")["contradictions"]["total"] == 500 * 499 // 2
    call(team.ann, f"/changes/{worst}/decisions", {"revision": 1, "table_name": "t0", "rows": [0, 1], "message": "New"})
    assert team.review(worst, "t0")["contradictions"]["total"] == 499 * 498 // 2

    team.propose(f"/questions/{first}/split", 422, category=C, into=["x", "y"])
    scattered = large_table(questions, str)
    excluding = team.propose("/tables/t1/edit", based_on=1, content=scattered)
    scattered["rows"][-1]["when"] = {}
    waiting = team.propose("/tables/t1/edit", based_on=1, content=scattered)
    for action, fields in [
        ("merge", {"categories": [B, C], "into": "m"}),
        ("split", {"category": "m", "into": [B, C]}),
        ("delete", {}),
    ]:
        change = team.propose(f"/questions/{first}/{action}", **fields)
        assert (team.review(change, "t0")["newly_covered"]["total"] == 0) == (action == "split")
        revision = 1 if action == "split" else team.follow(change, "t0", B)
        team.publish(change, revision=revision)
    assert team.table(f"t{TABLES - 1}")["version"] == 4
    assert len(team.review(team.refresh(waiting), "t1")["after"]["questions"]) == 15
    team.refresh(excluding, status=409)
    team.refresh(worst, 2, 409)


def try_largest_refreshes(team):
    """A followed merge of one of the largest tables is refreshed after larger and larger edits."""
    questions = large_questions("r")
    team.add_questions(questions)
    content = large_table(questions)
    team.add_table("wide", content)
    change = team.propose(f"/questions/{first_of(questions)}/merge", categories=[B, C], into="m")
    revision = team.follow(change, "wide", B)
    rows = team.review(change, "wide")["after"]["rows"]

    team.edit("wide", content | {"title": "Retitled"})
    change = team.refresh(change, revision)
    assert team.review(change, "wide")["after"]["rows"] == rows and team.lost_cases(change) == 0

    team.edit("wide", content | {"rows": content["rows"][1:]})
    change = team.refresh(change)
    assert team.totals(change)["changed_cases"] > 1000 > team.lost_cases(change)

    # The two tables differ in thousands of scattered pieces, so this one starts afresh.
    team.edit("wide", large_table(questions))
    change = team.refresh(change)
    assert team.totals(change)["changed_cases"] == 0 and team.lost_cases(change) > 1000


def try_refresh_of_most_messages(team):
    """Half of a table's 500 messages are reworded after a deletion has followed a category."""
    questions = {f"n{i}": [str(c) for c in range(size)] for i, size in enumerate([2, 50, 5, 50, 4])}
    team.add_questions(questions)

    def content(is_reworded):
        rows = [
            {"when": when, "message": f"{i} {is_reworded and i % 2}".rjust(1000, "𝄞")}
            for i, when in enumerate(grid(questions, ["n0", "n1", "n2"]))
        ]
        return {"title": "Many", "questions": list(questions), "rows": rows}

    team.add_table("many", content(0))
    change = team.propose("/questions/n0/delete")
    revision = team.follow(change, "many", "0")
    team.edit("many", content(1))
    change = team.refresh(change, revision)
    assert (team.totals(change)["contradictions"], team.lost_cases(change)) == (125, 25_000)


random.seed(1)
with running() as team:
    try_largest_tables(team)
    try_most_changed_outcomes(team)
    try_stranded_merge(team)
    try_largest_refreshes(team)
    try_refresh_of_most_messages(team)
