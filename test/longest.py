#!/usr/bin/env python3
"""Takes the largest tables through a long history, and has a crowd wait behind a long merge of them."""
import concurrent.futures, random, time
from large_tables import A, B, C, first_of, large_questions, large_table
from service import call, running


def try_largest_restores(team):
    """One of the largest tables is restored over another, and then restored and refreshed past a long run of reshapings."""
    questions = large_questions("v")
    first = first_of(questions)
    team.add_questions(questions)

    # It treats B and C alike, but only between two rows, so each merge has to compare the cases.
    content = large_table(questions)
    for row in content["rows"]:
        if row["when"].get(first, [A]) != [A]:
            row["when"][first] = [B, C]
    for row, part in zip(content["rows"], [B, C]):
        row["when"] = content["rows"][0]["when"] | {first: [part]}
    team.add_table("back", content)
    team.edit("back", large_table(questions))
    team.publish(team.restore("back", 1))
    assert team.table("back")["content"] == content

    team.edit("back", {"title": "Empty", "questions": [], "rows": []})
    waiting = team.propose("/tables/back/edit", based_on=4, content=content)
    unlike = team.propose("/tables/back/edit", based_on=4, content=large_table(questions, str))
    for _ in range(100):
        team.publish(team.propose(f"/questions/{first}/merge", categories=[B, C], into="m"))
        team.publish(team.propose(f"/questions/{first}/split", category="m", into=[B, C]))
    team.refresh(waiting)
    team.refresh(unlike, status=409)
    team.restore("back", 2, 409)
    team.publish(team.restore("back", 1))
    change = team.propose("/tables/back/edit", based_on=5, content=content)
    assert team.totals(change)["changed_cases"] == team.totals(change)["newly_covered_cases"] == 0


def try_waiting_writes(team):
    """Forty of the largest edits are sent during a merge, whose author's token is then replaced."""
    questions = large_questions("q")
    team.add_questions(questions)
    content = large_table(questions)
    for i in range(20):
        team.add_table(f"t{i}", content)
    team.add_table("quit", {"title": "Quit", "questions": [], "rows": [{"when": {}, "message": "Quit"}]})

    with concurrent.futures.ThreadPoolExecutor(41) as pool:
        merge = pool.submit(team.propose, f"/questions/{first_of(questions)}/merge", categories=[B, C], into="m")
        time.sleep(1)
        body = {"reason": "Size", "content": content}
        edits = [pool.submit(call, team.ann, f"/tables/e{i}/edit", body, 401, 503) for i in range(40)]
        concurrent.futures.wait(edits, return_when=concurrent.futures.FIRST_COMPLETED)
        assert call(team.rex, "/tables/quit/try", {"answers": {}})["message"] == "Quit"
        call(team.admin, "/accounts/2/token", {}, 201)
        assert not merge.done()
        assert sum(edit.result().get("code") != "busy" for edit in edits) >= 10
        assert merge.result() is not None


random.seed(1)
with running() as team:
    try_largest_restores(team)
    try_waiting_writes(team)
