# Notes

## Open questions
None.

## Rules that must always hold
1. No published table has two rows that match the same case and give different messages.
2. Rows that collide with different messages always go to a person. The service never picks a winner.
3. Splitting a category changes no outcome, until an author deliberately edits a table. Nor does folding
   rows together.
4. A change reaches every table that asks its question, or none of them.
5. What's published is what a reviewer saw, and it never overwrites work that its author hadn't seen. So a
   refreshed edit never overwrites an edit or a decision that has been published since.
6. A review leaves out no contradiction, uncovered combination or changed example. It lists each published
   combination whose outcome would change exactly once, in `newly_covered` or `changed_outcomes`, and no other.
7. A table's rows and examples fit its questions, and a published table's questions are the current ones.
8. Following a category keeps its published outcomes, and those of every category that the change doesn't
   merge or delete. It leaves that table with no contradiction and no more rows than it has published, so the
   row limit never strands a merge or a deletion.
9. Only a refresh carries a decision over, only from the change that it replaces, and only where the published
   outcomes are just those that it was made on. Every other collision goes to a person.
10. A change is replaced at most once, and it's withdrawn for that exactly when its replacement is made.
11. A refreshed edit or restore gives no message to anyone whom the draft that it replaces gave none.
12. A restore's draft gives everyone what the named version gave them. It alters no published table until a
    reviewer publishes it, and version numbers never go back.
13. Whichever build wrote the data, a refresh or a restore goes by just the reshapings that were published since.
14. A write changes nothing if its token was ended or replaced before its turn came.
15. Reads and the admin's routes never wait for an author's or a reviewer's turn to end.

## Other rules
These are the ones that neither SPEC.md nor README.md gives.

### Accounts and turns
- An account has one role for good, so nobody publishes their own change, and an admin's own account can't
  propose, decide or publish.
- An admin is shown each token. They're trusted not to act as someone else, or to give one person two accounts.
- An admin's write only waits for other admins'. Any write's wait counts toward its time limit, which is 30
  seconds for an admin's.
- `proposed_at` and `decided_at` say when a write began to wait, and not when its turn came.

### Questions and tables
- The name of a question, a category or a table is 1 to 64 lower-case letters, digits, `_` or `-`.
- A question is added without review. Its name and wording never change, and it gains a category only
  by a split, where a part may keep the old name.
- A question that's deleted and added again is another question, so a change to the first can't be
  refreshed onto the second, and a refreshed edit no longer asks it.
- A table that loses its last question has one combination. Tables aren't deleted, but one can be emptied.
- Messages are compared exactly, so two that differ in case or spacing contradict each other.
- Rows are equivalent if they have the same message, and one contains the other or they differ in just
  one question. Neither folding nor carrying searches for the fewest rows, so a table may start afresh that
  could have been written in 500.
- An author's edit is kept as it's written. It's only folded by a decision or a later reshaping.
- A split copies an example for each part, under the same name. Examples that come to have the same name
  and answers are folded into one.

### Reviews and decisions
- Only contradictions block publishing. An uncovered combination means no reminder, so it's reported and
  doesn't block, and nor does a changed outcome.
- If a merge or a deletion joins a published combination that has a message to one that has none, the message
  spreads to both, and the review lists it as newly covered.
- A review compares the published table's examples, even those that the draft leaves out. It doesn't
  compare those that an edit adds.
- A category can be followed even if no rows collide. The decisions that it replaces include carried ones, and
  stay in the record. Nothing else undoes a decision, so for anything else, propose again.
- A split, or settling a pair, is refused whole if it would take any one table past a limit, even by its
  examples. Shrink that table first.

### Stale changes and refreshes
- A change is stale once a table that it affects or a question that it relies on has changed, or another
  table has begun to ask the question that it reshapes. It can then only be read, refreshed, rejected or
  withdrawn, even if all of that is put back.
- A change that's withdrawn by a refresh has no `comment`.
- Decisions have altered a combination if its messages differ from what rewriting the published table gave.
  So a follow that alters nothing, or is undone, isn't counted in `lost_cases` and holds back no edit.
- An old combination isn't wholly carried over if any part of it has since been merged, or is touched.
  It's counted in `lost_cases` even if the fresh draft happens to give what was decided.
- A table that asks the same questions in another order has neither gained nor lost one.
- A refreshed edit is `too_large` if any one of the splits that rewrite it would take it past a limit,
  even if a later change would shrink it again. If a merge or a deletion rules it out too, the earlier one's
  refusal is given.

### Restores
- A reshaping that rules out a version does so for good. That's so even if a split brings the old names back,
  a merge would shrink it again, or a deleted question is added again or was one that no row depended on.
- An earlier version can be restored even if today's is just the same.
- A restore isn't marked as one, so its change looks like any other edit.
