# Reviews

## 2027-01-09, of 33b6888 (restoring)

One bug, which needs data from the first build. There are also five named gaps for the owner to decide.

### Tried

All of it was through the built program, on Postgres.

- About 190 random histories of 90 steps, against a model written for this review. It checked drafts,
  reviews, staleness, decisions, refreshes, `lost_cases` and restores, and found no difference.
- Strangers and each role, repeated `Idempotency-Key`s, and odd text, names, numbers and JSON.
- Two copies that race to publish, refresh and restore, reads during decisions, and `kill -9` during
  the publication of 60 tables.
- 64 categories with the longest names (a 7.6 MB edit), and 63 refreshes of tables with up to 500 rows
  and 100,000 combinations (0.6 s at most). One merge of 100 large tables, and one of 1,500 small ones.
- An upgrade from a database that the first build (25915c9) wrote.

### Bug: a version from the first build is restored past reshapings that came before it

Builds before feb2908 would publish a waiting edit if its question had been reshaped and then put back.
Only versions that were published that way are affected.

Input, on the build of 25915c9:

1. Add `age`, with child, adult and senior.
2. Propose a new table `flu`, which gives adult "Standard dose" and senior "High dose". Leave it open.
3. Publish a merge of adult and senior into grown, and then a split of grown into adult and senior.
4. Publish the edit of step 2, as version 1. Then publish an edit that swaps its messages, as version 2.

Start today's build on that database, and send `POST /tables/flu/restore` with `version` 1 and `based_on` 2.

The right answer is 201, with version 1's content. Nothing has been reshaped since version 1 was published.
README.md only refuses a version for what has happened "since then", and the ticket says that earlier
versions can be restored.

The program gave 409 `cannot_restore`, "Categories that it treated differently have been merged."
Two variants went wrong too:

- If step 3 deletes the question and adds it again, it's 409, "One of its questions has been deleted."
- If version 1 treats the merged categories alike, and has an example Ida in one of them, it's 201. But the
  draft has two Idas, one in each category, where the version had one.

### For the owner to decide

README.md or NOTES.md names each of these, so they aren't counted as bugs. The first matters most.

1. **A refreshed restore can keep the very message that it was meant to take away.** Version 1 gives only
   adults "Live vaccine", and version 2 wrongly gives it to seniors too. Ann restores version 1. While that
   waits, adult and senior are merged into grown. A new restore now gets `cannot_restore`. But refreshing
   the waiting one, as the `stale` refusal advises, gets 201 and gives all of grown "Live vaccine". It has the
   restore's reason, no contradiction and no changed or newly covered combination, and it was published.
   Should that be refused, as rule 15 suggests? And should a change say which version it restores? A reviewer
   can't tell today.
2. **A refreshed edit can lose an exclusion, and nobody is shown that.** A table gives adults "Give". An edit
   narrows that to adults who aren't pregnant. `pregnant` is deleted while it waits. The refreshed edit
   gives every adult "Give", with no contradiction and nothing changed or newly covered, since it's only
   compared with today's table. Should a refresh show what it altered in the author's own draft?
3. **A second refresh hides that a decision was lost.** A table gives a pregnant child "Refer". Ann proposes
   deleting `pregnant` and follows no, so that no child gets it. The table gains a question, and her refresh
   gives every child "Refer" again, with `lost_cases` 1. Then its title is edited, and the next refresh has
   `lost_cases` 0. Nobody has decided again, and it was published. The review does list those children as
   newly covered. Should a loss be shown until someone decides?
4. **Deleting a question rules out restoring any version that asked it,** even if no row used it. The author
   gets `cannot_restore`, and has to send the old rows by hand. This is the open question in NOTES.md.
5. **Waiting writes can hold up every reader.** During a 26 s merge of 100 large tables, with 16 other writes
   waiting, `POST /tables/:name/try` on an unrelated table took 24 s. `/healthz` still said "ok".
   That matters if reminders are looked up live. Should reads have connections of their own?

## 2027-01-09, of 20172da (where the review above didn't look)

One bug, which again needs data from the first build, and two gaps for the owner. The code is the same as
above, so that review's bug and gaps still stand.

### Tried

All of it was through the built program, on Postgres.

- Upgrades from five earlier builds (25915c9, 327905e, 6ef600c, 331d72b and 7402c21), in about 200 random
  histories of 200 steps. Each was compared with the same history on today's build alone. In 80, the old
  copy kept running, and took turns with the new one. Only the bug below made a difference.
- Connections that are cut during the publication of 300 tables, SIGTERM during a long merge, a dump and
  restore of the database, a client that hangs up, and a write that waits 100 s for its turn.
- An `Idempotency-Key` that's shared by two accounts, reused for another request, or repeated while the first
  waits or after it's refused.
- Paging through each route's list past 100 items, with names like `null`, `007` and `-`, and odd cursors.
- A long history: 14,000 changes, half of them open, and a table with 3,500 versions. Restoring its first took 8 ms.
- About 125 large tables that were shaped to be slow, each merged, most followed, then rewritten by an edit and refreshed.
  All succeeded. The slowest refresh took 5.7 s, where README.md says about two, but that needed messages of
  1,000 non-ASCII characters. With short ones it was 2.8 s.
- Restoring the largest table past 500 reshapings took 8 s, and past 1,000 it got 500, at README.md's limit of
  ten seconds. No real question is likely to be reshaped that often.

### Bug: today's build publishes a stale change that the first build left open, and refreshes then go wrong

It needs a change that was open while its question was reshaped and put back, on a build before feb2908, and
that's still open at the upgrade.

Input, on the build of 25915c9:

1. Add `age`, with child, adult and senior.
2. Propose splitting child into infant and child, as change 1. Leave it open.
3. Publish a merge of adult and senior into grown, and then a split of grown into adult and senior.

Then start today's build on that database:

4. Propose a new table `flu` that asks `age`, as change 4, and a merge of child and adult into young, as change 5.
5. Send `POST /changes/1/publish` with `revision` 1.

The right answer is 409 `stale`. NOTES.md says that a change is stale once its question has changed, "even if all
of that is put back". That's the answer if steps 1 to 3 are on today's build, or on 327905e.

The program showed `is_stale` false, and published it. After that:

- Refreshing change 5 got 201, and so proposes to merge the narrower child, without the infants. README.md says
  `cannot_refresh`, since a category that it merges has been split.
- Refreshing change 4 got 201, but the draft wasn't rewritten for the split. The new change was stale at once,
  and so was each refresh of it, so it can never be published.
- Once a split of senior had been published too, refreshing that edit got 500, from the panic "a published table
  has the current questions".

An edit that's left open in step 2 is published by today's build too, and restoring that version meets the bug in
the review above. So that bug isn't limited to versions that an old build published.

### For the owner to decide

Both come from writes waiting their turn, which NOTES.md names. Each was seen during a merge of 170 large tables,
which took about 65 s to draft.

1. **A write that's waiting is still done after its token has been ended.** A reviewer sent a publication during
   the merge. The admin ended that token and got 204, and its next request got 401. The table was published 62 s
   later. Its `closed_at` is when the request began to wait, so the record puts it before the token was ended, and
   a minute before anyone could get its messages. The wait can be ten minutes. Should a write's token be checked
   again when its turn comes? And should `closed_at` say when the table took effect?
2. **Waiting writes can keep the admin from ending a token.** With 16 of one author's edits waiting,
   `DELETE /accounts/:id/token` got 503 after 30 s, and the token still worked. `POST /tables/:name/try` got 504,
   so gap 5 above can be a failure as well as a delay. Any author's token is enough to cause this, a stolen one
   included. Should the admin's routes have a connection of their own?
