#!/usr/bin/env python3
"""Takes the largest tables through a long history, and has a crowd wait behind a long merge of them."""
import concurrent.futures, json, re, time
import largest
from largest import A, ADMIN, B, C, FIRST, QUESTIONS
from largest import add_questions, call, edit, large_table, propose, publish, refresh, restore, totals


def try_largest_restores():
    """One of the largest tables is restored over another, and then restored and refreshed past a long run of reshapings."""
    def renamed(value):
        return json.loads(re.sub(r'"q(?=\d)', '"v', json.dumps(value)))

    # It treats B and C alike, but only between two rows, so each merge has to compare the cases.
    first = renamed(FIRST)
    add_questions(renamed(QUESTIONS))
    content = renamed(large_table(lambda _: "same"))
    for row in content["rows"]:
        if row["when"].get(first, [A]) != [A]:
            row["when"][first] = [B, C]
    for row, part in zip(content["rows"], [B, C]):
        row["when"] = content["rows"][0]["when"] | {first: [part]}
    publish(propose("/tables/back/edit", content=content))
    edit("back", renamed(large_table(lambda _: "same")))
    publish(restore("back", 1))
    assert call(largest.rex, "/tables/back")["content"] == content

    edit("back", {"title": "Empty", "questions": [], "rows": []})
    waiting = propose("/tables/back/edit", based_on=4, content=content)
    unlike = propose("/tables/back/edit", based_on=4, content=renamed(large_table(str)))
    for _ in range(100):
        publish(propose(f"/questions/{first}/merge", categories=[B, C], into="m"))
        publish(propose(f"/questions/{first}/split", category="m", into=[B, C]))
    refresh(waiting)
    refresh(unlike, status=409)
    restore("back", 2, 409)
    publish(restore("back", 1))
    change = propose("/tables/back/edit", based_on=5, content=content)
    assert totals(change)["changed_cases"] == totals(change)["newly_covered_cases"] == 0


def try_waiting_writes():
    """Forty of the largest edits are sent during a merge, whose author's token is then replaced."""
    ann, rex = largest.ann, largest.rex
    add_questions(QUESTIONS)
    content = large_table(lambda _: "same")
    for i in range(20):
        publish(propose(f"/tables/t{i}/edit", content=content))
    publish(propose("/tables/quit/edit", content={"title": "Quit", "questions": [], "rows": [{"when": {}, "message": "Quit"}]}))

    with concurrent.futures.ThreadPoolExecutor(41) as pool:
        merge = pool.submit(propose, f"/questions/{FIRST}/merge", categories=[B, C], into="m")
        time.sleep(1)
        body = {"reason": "Size", "content": content}
        edits = [pool.submit(call, ann, f"/tables/e{i}/edit", body, 401, 503) for i in range(40)]
        concurrent.futures.wait(edits, return_when=concurrent.futures.FIRST_COMPLETED)
        assert call(rex, "/tables/quit/try", {"answers": {}})["message"] == "Quit"
        call(ADMIN, "/accounts/2/token", {}, 201)
        assert not merge.done()
        assert sum(edit.result().get("code") != "busy" for edit in edits) >= 10
        assert merge.result() is not None


largest.run(try_largest_restores, try_waiting_writes)
