# Notes

## Open questions
None.

## Rules that must always hold
1. No published table has two rows that match the same case and give different messages.
2. Rows that collide with different messages always go to a person. The service never picks a winner.
3. Splitting a category changes no outcome, until an author deliberately edits a table.
4. Folding rows together changes no outcome.
5. A change reaches every table that asks its question, or none of them.
6. What's published is what a reviewer saw, and it never overwrites work that its author hadn't seen.
7. A review leaves out no contradiction, uncovered combination or changed example.
8. A table's rows and examples fit its questions, and a published table's questions are the current ones.
9. Following a category leaves that table with no contradiction and no more rows than it has published,
   so the row limit never strands a merge or a deletion.
10. Following a category keeps its published outcomes, and those of every category that the change
    doesn't merge or delete.
11. Every published combination whose outcome would change is listed exactly once, in `newly_covered` or
    `changed_outcomes`, and no other is.
12. A refresh carries a decision over only where the published outcomes are just those that it was made on.
    Every other collision goes to a person.
13. A refreshed edit never overwrites an edit or a decision that has been published since.
14. A change is replaced at most once, and it's withdrawn for that exactly when its replacement is made.
15. A restore's draft gives everyone what the named version gave them.
16. Restoring alters no published table until a reviewer publishes it, and version numbers never go back.
17. Only a refresh carries decisions over, and only from the change that it replaces.
18. A refreshed edit or restore gives no message to anyone whom the draft that it replaces gave none.
19. A write changes nothing if its token was ended or replaced before its turn came.
20. Reads and the admin's routes never wait for an author's or a reviewer's turn to end.
21. Whichever build wrote the data, a refresh or a restore goes by just the reshapings that were published since.

## Other rules
- Only contradictions block publishing. An uncovered combination means no reminder, so it's reported and
  doesn't block, and nor does a changed outcome.
- If a merge or a deletion joins a published combination that has a message to one that has none, the message
  spreads to both, and the review lists it as newly covered.
- The change's author or any reviewer settles a pair of rows. Only the author may write a new message,
  since a reviewer could then publish their own words unread.
- Only the change's author may follow a category, since that can take away a message where no rows
  collide. It needs no contradiction.
- A split needs review, like every change. One table's examples may block it for every table.
- An admin is shown each token, and is trusted not to act as someone else.
- An account has one role for good, so nobody publishes their own change. An admin is trusted not to
  give one person two accounts, and an admin's own account can't propose, decide or publish.
- A write that overlaps another waits for it, but an admin's only waits for other admins'. The wait counts
  toward its time limit, which is ten minutes, or 30 seconds for an admin's.
- `proposed_at` and `decided_at` say when a write began to wait, and not when its turn came.
- A question is added without review. Its name and wording never change, and it gains a category only
  by a split, where a part may keep the old name.
- The name of a question, a category or a table is 1 to 64 lower-case letters, digits, `_` or `-`.
- Messages are compared exactly, so two that differ in case or spacing contradict each other.
- Rows are equivalent if they have the same message, and one contains the other or they differ in just
  one question. Folding doesn't search for the fewest rows possible.
- An author's edit is kept as it's written. It's only folded by a decision or a later reshaping.
- A draft is altered only by decisions. Following a category replaces that table's earlier decisions,
  carried ones included, which stay in the record. Nothing else undoes one, so for anything else, propose again.
- A change is stale once a table that it affects or a question that it relies on has changed, or another
  table has begun to ask the question that it reshapes. It can then only be read, refreshed, rejected or
  withdrawn, even if all of that is put back.
- A question that's deleted and added again is another question, so a change to the first can't be
  refreshed onto the second, and a refreshed edit no longer asks it.
- Decisions have altered a combination if its messages differ from what rewriting the published table gave.
  So a follow that alters nothing, or is undone, isn't counted in `lost_cases` and holds back no edit.
- An old combination isn't wholly carried over if any part of it has since been merged, or is touched.
  It's counted in `lost_cases` even if the fresh draft happens to give what was decided.
- A table that asks the same questions in another order has neither gained nor lost one.
- A refreshed edit is `too_large` if any one of the splits that rewrite it would take it past a limit,
  even if a later change would shrink it again. If a merge or a deletion rules it out too, the earlier one's
  refusal is given.
- Carrying doesn't search for the fewest rows either, so a table may start afresh that could have been
  written in 500.
- A change that's withdrawn by a refresh has no `comment`.
- A restore goes by the reshapings that have been published, and not by names. So a merge of categories that
  the version treated differently rules it out for good, even if a split brings the old names back. So does
  deleting one of its questions, even if no row depended on it, or it's added again.
- A split that would take a version past a limit rules out restoring it, even if a later merge would shrink it.
- An earlier version can be restored even if today's is just the same.
- A restore isn't marked as one. It's refreshed as any edit is, so a merge or a deletion that's published
  while it waits may then make its rows collide, and those go to a person.
- A split copies an example for each part, under the same name. Examples that come to have the same name
  and answers are folded into one.
- A review compares the published table's examples, even those that the draft leaves out. It doesn't
  compare those that an edit adds.
- A draft that was last altered before reviews had `changed_outcomes` shows that list too, but its
  `changed_cases` is null until its next decision.
- The limit stays at 500 rows. A split, or settling a pair, that would take any table past a limit is
  refused whole. Shrink that table first, or in a merge or a deletion, follow a category.
- A table that loses its last question has one combination. Tables aren't deleted, but one can be emptied.
