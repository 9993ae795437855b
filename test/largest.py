#!/usr/bin/env python3
"""Sends the largest tables that the limits allow through each route of the built program.

An argument sets how many of them share the reshaped question.
"""
import itertools, json, os, random, re, secrets, subprocess, sys, time, urllib.error, urllib.request

TABLES = int(sys.argv[1]) if len(sys.argv) > 1 else 3
ADMIN = secrets.token_hex(16)
random.seed(1)


def call(token, path, body=None, *statuses):
    data = None if body is None else json.dumps(body, ensure_ascii=False).encode()
    headers = {"Authorization": f"Bearer {token}", "Content-Type": "application/json"}
    started = time.monotonic()
    try:
        reply = urllib.request.urlopen(urllib.request.Request(os.environ["URL"] + path, data, headers))
    except urllib.error.HTTPError as refusal:
        reply = refusal
    text = reply.read()
    if time.monotonic() - started > 0.5:
        print(f"{path}: {time.monotonic() - started:.1f} s", flush=True)
    assert reply.status in (statuses or [200]), (path, reply.status, text[:300])
    return json.loads(text) if text else None


def wait_until_up():
    for _ in range(300):
        try:
            return urllib.request.urlopen(os.environ["URL"] + "/healthz")
        except OSError:
            time.sleep(0.1)
    sys.exit("the server didn't start")


def add_account(role):
    account = call(ADMIN, "/accounts", {"name": role, "role": role}, 201)
    return call(ADMIN, f"/accounts/{account['id']}/token", {}, 201)["token"]


# 16 questions with the longest names, and 98,304 combinations.
QUESTIONS = {f"q{i}".ljust(64, "_"): [c * 64 for c in "abc"[: 3 if i == 0 else 2]] for i in range(16)}
FIRST = next(iter(QUESTIONS))
A, B, C = QUESTIONS[FIRST]


def large_table(message_of):
    """Scattered rows break the gaps into many pieces, and seldom fold."""
    def when():
        return {name: [random.choice(QUESTIONS[name])] for name in random.sample(list(QUESTIONS), 9)}

    def answers():
        return {name: random.choice(categories) for name, categories in QUESTIONS.items()}

    return {
        "title": "T" * 200,
        "questions": list(QUESTIONS),
        "rows": [{"when": when(), "message": message_of(i).rjust(1000, "𝄞")} for i in range(500)],
        "examples": [{"name": str(i).rjust(200, "𝄞"), "answers": answers() | {FIRST: A}} for i in range(500)],
    }


def add_questions(questions):
    for name, categories in questions.items():
        call(ann, "/questions", {"name": name, "wording": "?", "categories": categories}, 201)


def propose(path, status=201, **fields):
    return call(ann, path, {"reason": "Size", **fields}, status).get("id")


def publish(change, status=200, revision=1):
    return call(rex, f"/changes/{change}/publish", {"revision": revision}, status)


def review(change, table, query=""):
    assert not call(rex, f"/changes/{change}")["is_stale"]
    return call(rex, f"/changes/{change}/tables/{table}{query}")


def totals(change):
    return call(rex, f"/changes/{change}")["tables"][0]["totals"]


def follow(change, table, category, revision=1):
    body = {"revision": revision, "table_name": table, "follow": category}
    return call(ann, f"/changes/{change}/decisions", body)["revision"]


def refresh(change, revision=1, status=201):
    return call(ann, f"/changes/{change}/refresh", {"revision": revision}, status).get("id")


def restore(table, version, status=201):
    return propose(f"/tables/{table}/restore", status, version=version, based_on=call(rex, f"/tables/{table}")["version"])


def lost_cases(change):
    return call(rex, f"/changes/{change}")["tables"][0]["lost_cases"]


def edit(table, content):
    publish(propose(f"/tables/{table}/edit", based_on=call(rex, f"/tables/{table}")["version"], content=content))


def grid(questions, names):
    """A row's `when` for each combination of these questions."""
    return [dict(zip(names, ([c] for c in case))) for case in itertools.product(*(questions[n] for n in names))]


def try_stranded_merge():
    """Settling pairs runs into the row limit, and following finishes the merge."""
    questions = {"site": ["north", "south"]} | {f"s{i}": list("abcde") for i in range(6)}
    add_questions(questions)
    rows = [
        {"when": when | {"site": [site]}, "message": f"{site} {i}"}
        for site, names in [("north", ["s0", "s1", "s2"]), ("south", ["s3", "s4", "s5"])]
        for i, when in enumerate(grid(questions, names))
    ]
    publish(propose("/tables/sites/edit", content={"title": "Sites", "questions": list(questions), "rows": rows}))
    change = propose("/questions/site/merge", categories=["north", "south"], into="both")
    assert totals(change)["contradictions"] == 15_625

    for revision in itertools.count(1):
        skip = random.randrange(totals(change)["contradictions"])
        clash = review(change, "sites", f"?limit=1&skip={skip}")["contradictions"]["items"][0]
        body = {"revision": revision, "table_name": "sites", "rows": clash["rows"], "message": min(clash["messages"])}
        if call(ann, f"/changes/{change}/decisions", body, 200, 422).get("code") == "too_large":
            break

    revision = follow(change, "sites", "north", revision)
    draft = review(change, "sites")
    assert len(draft["after"]["rows"]) == 125 and draft["contradictions"]["total"] == 0
    assert totals(change)["changed_cases"] == 15_625
    publish(change, revision=revision)


def try_most_changed_outcomes():
    """No two of 100,000 combinations have the same pair of messages before and after."""
    questions = {f"m{i}": [str(c) for c in range(size)] for i, size in enumerate([50, 10, 50, 4])}
    add_questions(questions)

    def content(names, word):
        rows = [{"when": when, "message": f"{word} {i}".rjust(1000, "𝄞")} for i, when in enumerate(grid(questions, names))]
        return {"title": "Most", "questions": list(questions), "rows": rows}

    publish(propose("/tables/most/edit", content=content(["m0", "m1"], "old")))
    change = propose("/tables/most/edit", based_on=1, content=content(["m2", "m3"], "new"))
    last = review(change, "most", "?skip=99950")["changed_outcomes"]
    assert (last["total"], len(last["items"]), totals(change)["changed_cases"]) == (100_000, 50, 100_000)


def try_largest_tables():
    add_questions(QUESTIONS)
    content = large_table(lambda _: "same")
    for i in range(TABLES):
        publish(propose(f"/tables/t{i}/edit", content=content))
    assert call(rex, "/tables/t0")["content"] == content
    call(rex, "/tables/t0/try", {"answers": content["examples"][0]["answers"]})

    clashing = propose("/tables/t0/edit", based_on=1, content=large_table(str))
    assert review(clashing, "t0")["contradictions"]["total"] > 1000
    assert publish(clashing, 409)["code"] == "contradictions"

    # The draft asks another question in place of the last, so each of its gaps has to be traced back.
    add_questions({"extra": ["a" * 64, "b" * 64]})
    last = list(QUESTIONS)[-1]
    swapped = json.loads(json.dumps(large_table(lambda _: "same")).replace(last, "extra"))
    assert review(propose("/tables/t0/edit", based_on=1, content=swapped), "t0")["changed_outcomes"]["total"] > 1000

    # Each example of a table with one question stands for thousands of the draft's cases.
    examples = [{"name": str(i), "answers": {FIRST: A}} for i in range(500)]
    small = {"title": "Small", "questions": [FIRST], "rows": [], "examples": examples}
    publish(propose("/tables/small/edit", content=small))
    grown = propose("/tables/small/edit", based_on=1, content=content)
    assert review(grown, "small")["changed_examples"]["total"] == 500

    # Every pair of these rows collides.
    rows = [{"when": {}, "message": str(i).rjust(1000, "𝄞")} for i in range(500)]
    worst = propose("/tables/t0/edit", based_on=1, content=content | {"rows": rows})
    assert review(worst, "t0")["contradictions"]["total"] == 500 * 499 // 2
    call(ann, f"/changes/{worst}/decisions", {"revision": 1, "table_name": "t0", "rows": [0, 1], "message": "New"})
    assert review(worst, "t0")["contradictions"]["total"] == 499 * 498 // 2

    propose(f"/questions/{FIRST}/split", 422, category=C, into=["x", "y"])
    scattered = large_table(str)
    excluding = propose("/tables/t1/edit", based_on=1, content=scattered)
    scattered["rows"][-1]["when"] = {}
    waiting = propose("/tables/t1/edit", based_on=1, content=scattered)
    for action, fields in [
        ("merge", {"categories": [B, C], "into": "m"}),
        ("split", {"category": "m", "into": [B, C]}),
        ("delete", {}),
    ]:
        change = propose(f"/questions/{FIRST}/{action}", **fields)
        assert (review(change, "t0")["newly_covered"]["total"] == 0) == (action == "split")
        revision = 1 if action == "split" else follow(change, "t0", B)
        publish(change, revision=revision)
    assert call(rex, f"/tables/t{TABLES - 1}")["version"] == 4
    assert len(review(refresh(waiting), "t1")["after"]["questions"]) == 15
    refresh(excluding, status=409)
    refresh(worst, 2, 409)


def try_largest_refreshes():
    """A followed merge of one of the largest tables is refreshed after larger and larger edits."""
    def renamed(value):
        return json.loads(re.sub(r'"q(?=\d)', '"r', json.dumps(value)))

    add_questions(renamed(QUESTIONS))
    content = renamed(large_table(lambda _: "same"))
    publish(propose("/tables/wide/edit", content=content))
    change = propose(f"/questions/{renamed(FIRST)}/merge", categories=[B, C], into="m")
    revision = follow(change, "wide", B)
    rows = review(change, "wide")["after"]["rows"]

    edit("wide", content | {"title": "Retitled"})
    change = refresh(change, revision)
    assert review(change, "wide")["after"]["rows"] == rows and lost_cases(change) == 0

    edit("wide", content | {"rows": content["rows"][1:]})
    change = refresh(change)
    assert totals(change)["changed_cases"] > 1000 > lost_cases(change)

    # The two tables differ in thousands of scattered pieces, so this one starts afresh.
    edit("wide", renamed(large_table(lambda _: "same")))
    change = refresh(change)
    assert totals(change)["changed_cases"] == 0 and lost_cases(change) > 1000


def try_refresh_of_most_messages():
    """Half of a table's 500 messages are reworded after a deletion has followed a category."""
    questions = {f"n{i}": [str(c) for c in range(size)] for i, size in enumerate([2, 50, 5, 50, 4])}
    add_questions(questions)

    def content(is_reworded):
        rows = [
            {"when": when, "message": f"{i} {is_reworded and i % 2}".rjust(1000, "𝄞")}
            for i, when in enumerate(grid(questions, ["n0", "n1", "n2"]))
        ]
        return {"title": "Many", "questions": list(questions), "rows": rows}

    publish(propose("/tables/many/edit", content=content(0)))
    change = propose("/questions/n0/delete")
    revision = follow(change, "many", "0")
    edit("many", content(1))
    change = refresh(change, revision)
    assert (totals(change)["contradictions"], lost_cases(change)) == (125, 25_000)


def run(*trials):
    global ann, rex
    server = subprocess.Popen([os.environ["PROGRAM"]], env=os.environ | {"ADMIN_TOKEN": ADMIN})
    try:
        wait_until_up()
        ann, rex = add_account("author"), add_account("reviewer")
        for trial in trials:
            trial()
    finally:
        server.terminate()
        server.wait()


if __name__ == "__main__":
    run(try_largest_tables, try_most_changed_outcomes, try_stranded_merge, try_largest_refreshes, try_refresh_of_most_messages)
