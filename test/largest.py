#!/usr/bin/env python3
"""Sends the largest tables that the limits allow through each route of the built program.

An argument sets how many of them share the reshaped question.
"""
import json, os, random, secrets, subprocess, sys, time, urllib.error, urllib.request

TABLES = int(sys.argv[1]) if len(sys.argv) > 1 else 3
ADMIN = secrets.token_hex(16)
random.seed(1)


def call(token, path, body=None, status=200):
    data = None if body is None else json.dumps(body, ensure_ascii=False).encode()
    headers = {"Authorization": f"Bearer {token}", "Content-Type": "application/json"}
    started = time.monotonic()
    try:
        reply = urllib.request.urlopen(urllib.request.Request(os.environ["URL"] + path, data, headers))
    except urllib.error.HTTPError as refusal:
        reply = refusal
    text = reply.read()
    if time.monotonic() - started > 0.5:
        print(f"{path}: {time.monotonic() - started:.1f} s", flush=True)
    assert reply.status == status, (path, reply.status, text[:300])
    return json.loads(text) if text else None


def wait_until_up():
    for _ in range(300):
        try:
            return urllib.request.urlopen(os.environ["URL"] + "/healthz")
        except OSError:
            time.sleep(0.1)
    sys.exit("the server didn't start")


def add_account(role):
    account = call(ADMIN, "/accounts", {"name": role, "role": role}, 201)
    return call(ADMIN, f"/accounts/{account['id']}/token", {}, 201)["token"]


# 16 questions with the longest names, and 98,304 combinations.
QUESTIONS = {f"q{i}".ljust(64, "_"): [c * 64 for c in "abc"[: 3 if i == 0 else 2]] for i in range(16)}
FIRST = next(iter(QUESTIONS))
A, B, C = QUESTIONS[FIRST]


def large_table(message_of):
    """Scattered rows break the gaps into many pieces, and seldom fold."""
    def when():
        return {name: [random.choice(QUESTIONS[name])] for name in random.sample(list(QUESTIONS), 9)}

    def answers():
        return {name: random.choice(categories) for name, categories in QUESTIONS.items()}

    return {
        "title": "T" * 200,
        "questions": list(QUESTIONS),
        "rows": [{"when": when(), "message": message_of(i).rjust(1000, "𝄞")} for i in range(500)],
        "examples": [{"name": str(i).rjust(200, "𝄞"), "answers": answers() | {FIRST: A}} for i in range(500)],
    }


def run():
    ann, rex = add_account("author"), add_account("reviewer")
    for name, categories in QUESTIONS.items():
        call(ann, "/questions", {"name": name, "wording": "?", "categories": categories}, 201)

    def propose(path, status=201, **fields):
        return call(ann, path, {"reason": "Size", **fields}, status).get("id")

    def publish(change, status=200):
        return call(rex, f"/changes/{change}/publish", {"revision": 1}, status)

    def review(change, table):
        assert not call(rex, f"/changes/{change}")["is_stale"]
        return call(rex, f"/changes/{change}/tables/{table}")

    content = large_table(lambda _: "same")
    for i in range(TABLES):
        publish(propose(f"/tables/t{i}/edit", content=content))
    assert call(rex, "/tables/t0")["content"] == content
    call(rex, "/tables/t0/try", {"answers": content["examples"][0]["answers"]})

    clashing = propose("/tables/t0/edit", based_on=1, content=large_table(str))
    assert review(clashing, "t0")["contradictions"]["total"] > 1000
    assert publish(clashing, 409)["code"] == "contradictions"

    # Each example of a table with one question stands for thousands of the draft's cases.
    examples = [{"name": str(i), "answers": {FIRST: A}} for i in range(500)]
    small = {"title": "Small", "questions": [FIRST], "rows": [], "examples": examples}
    publish(propose("/tables/small/edit", content=small))
    grown = propose("/tables/small/edit", based_on=1, content=content)
    assert review(grown, "small")["changed_examples"]["total"] == 500

    # Every pair of these rows collides.
    rows = [{"when": {}, "message": str(i).rjust(1000, "𝄞")} for i in range(500)]
    worst = propose("/tables/t0/edit", based_on=1, content=content | {"rows": rows})
    assert review(worst, "t0")["contradictions"]["total"] == 500 * 499 // 2
    call(ann, f"/changes/{worst}/decisions", {"revision": 1, "table_name": "t0", "rows": [0, 1], "message": "New"})
    assert review(worst, "t0")["contradictions"]["total"] == 499 * 498 // 2

    propose(f"/questions/{FIRST}/split", 422, category=C, into=["x", "y"])
    for action, fields in [
        ("merge", {"categories": [B, C], "into": "m"}),
        ("split", {"category": "m", "into": [B, C]}),
        ("delete", {}),
    ]:
        change = propose(f"/questions/{FIRST}/{action}", **fields)
        assert (review(change, "t0")["newly_covered"]["total"] == 0) == (action == "split")
        publish(change)
    assert call(rex, f"/tables/t{TABLES - 1}")["version"] == 4


server = subprocess.Popen([os.environ["PROGRAM"]], env=os.environ | {"ADMIN_TOKEN": ADMIN})
try:
    wait_until_up()
    run()
finally:
    server.terminate()
    server.wait()
