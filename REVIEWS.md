# Reviews

## 2027-01-09, of 33b6888 (restoring)

One bug, which needs data from the first build. There are also five named gaps for the owner to decide.

### Tried

All of it was through the built program, on Postgres.

- About 190 random histories of 90 steps, against a model written for this review. It checked drafts,
  reviews, staleness, decisions, refreshes, `lost_cases` and restores, and found no difference.
- Strangers and each role, repeated `Idempotency-Key`s, and odd text, names, numbers and JSON.
- Two copies that race to publish, refresh and restore, reads during decisions, and `kill -9` during
  the publication of 60 tables.
- 64 categories with the longest names (a 7.6 MB edit), and 63 refreshes of tables with up to 500 rows
  and 100,000 combinations (0.6 s at most). One merge of 100 large tables, and one of 1,500 small ones.
- An upgrade from a database that the first build (25915c9) wrote.

### Bug: a version from the first build is restored past reshapings that came before it

Builds before feb2908 would publish a waiting edit if its question had been reshaped and then put back.
Only versions that were published that way are affected.

Input, on the build of 25915c9:

1. Add `age`, with child, adult and senior.
2. Propose a new table `flu`, which gives adult "Standard dose" and senior "High dose". Leave it open.
3. Publish a merge of adult and senior into grown, and then a split of grown into adult and senior.
4. Publish the edit of step 2, as version 1. Then publish an edit that swaps its messages, as version 2.

Start today's build on that database, and send `POST /tables/flu/restore` with `version` 1 and `based_on` 2.

The right answer is 201, with version 1's content. Nothing has been reshaped since version 1 was published.
README.md only refuses a version for what has happened "since then", and the ticket says that earlier
versions can be restored.

The program gave 409 `cannot_restore`, "Categories that it treated differently have been merged."
Two variants went wrong too:

- If step 3 deletes the question and adds it again, it's 409, "One of its questions has been deleted."
- If version 1 treats the merged categories alike, and has an example Ida in one of them, it's 201. But the
  draft has two Idas, one in each category, where the version had one.

### For the owner to decide

README.md or NOTES.md names each of these, so they aren't counted as bugs. The first matters most.

1. **A refreshed restore can keep the very message that it was meant to take away.** Version 1 gives only
   adults "Live vaccine", and version 2 wrongly gives it to seniors too. Ann restores version 1. While that
   waits, adult and senior are merged into grown. A new restore now gets `cannot_restore`. But refreshing
   the waiting one, as the `stale` refusal advises, gets 201 and gives all of grown "Live vaccine". It has the
   restore's reason, no contradiction and no changed or newly covered combination, and it was published.
   Should that be refused, as rule 15 suggests? And should a change say which version it restores? A reviewer
   can't tell today.
2. **A refreshed edit can lose an exclusion, and nobody is shown that.** A table gives adults "Give". An edit
   narrows that to adults who aren't pregnant. `pregnant` is deleted while it waits. The refreshed edit
   gives every adult "Give", with no contradiction and nothing changed or newly covered, since it's only
   compared with today's table. Should a refresh show what it altered in the author's own draft?
3. **A second refresh hides that a decision was lost.** A table gives a pregnant child "Refer". Ann proposes
   deleting `pregnant` and follows no, so that no child gets it. The table gains a question, and her refresh
   gives every child "Refer" again, with `lost_cases` 1. Then its title is edited, and the next refresh has
   `lost_cases` 0. Nobody has decided again, and it was published. The review does list those children as
   newly covered. Should a loss be shown until someone decides?
4. **Deleting a question rules out restoring any version that asked it,** even if no row used it. The author
   gets `cannot_restore`, and has to send the old rows by hand. This is the open question in NOTES.md.
5. **Waiting writes can hold up every reader.** During a 26 s merge of 100 large tables, with 16 other writes
   waiting, `POST /tables/:name/try` on an unrelated table took 24 s. `/healthz` still said "ok".
   That matters if reminders are looked up live. Should reads have connections of their own?
