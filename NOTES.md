# Notes

## Open questions
The spec leaves these open. Each says what the service does until the owner decides.

- **May a table with uncovered combinations be published?** Yes. A combination with no row means
  no reminder, so gaps are reported and don't block. Only contradictions block.
- **What if a merge or a deletion joins a combination that has a message to one that has none?** The
  message spreads to both. That isn't a collision between rows, so it doesn't block, but the review
  lists it as newly covered.
- **Who is the person that a collision goes to?** The change's author or any reviewer. Only the
  author may write a new message, since a reviewer could then publish their own words unread.
- **Does a split need review, although it changes no outcome?** Yes, like every change.
- **What if settling a change's contradictions needs more than 500 rows?** The decision is refused, so
  the change can be stranded partway, and its decisions don't carry over. Each one can cut a row into
  pieces that need decisions of their own. In a trial, a merge in a table of 301 rows had 531
  contradictions, and reached the limit after 590 decisions with 398 left. The way around is to edit
  the table first so that the categories agree. The alternatives are a higher limit, or letting one
  decision settle many pairs.
- **Should one table's examples be able to block a split for every table?** They can: 51 examples in a
  category that's split ten ways come to more than 500. The alternative is to copy each into just one part.
- **Should a review list every combination whose message changes?** It doesn't. If an edit replaces a
  message where the published table has no example, all four lists can be empty, and the reviewer has to
  compare `before` with `after`.
- **Should an admin be unable to act as someone else?** An admin is shown each token, so could propose
  with an author's and publish with a reviewer's. They're trusted not to. Preventing it needs people
  to sign in elsewhere.

## Rules that must always hold
1. No published table has two rows that match the same case and give different messages.
2. Rows that collide with different messages always go to a person. The service never picks a winner.
3. Splitting a category changes no outcome, until an author deliberately edits a table.
4. Folding rows together changes no outcome.
5. A change reaches every table that asks its question, or none of them.
6. What's published is what a reviewer saw, and it never overwrites work that its author hadn't seen.
7. A review leaves out no contradiction, uncovered combination or changed example.
8. A table's rows and examples fit its questions, and a published table's questions are the current ones.

## Other rules
- An account has one role for good, so nobody publishes their own change. An admin is trusted not to
  give one person two accounts, and an admin's own account can't propose, decide or publish.
- A write that overlaps another waits for it. The wait counts toward its time limit, which is ten
  minutes, or 30 seconds for an admin's.
- A question is added without review. Its name and wording never change, and it gains a category only
  by a split, where a part may keep the old name.
- The name of a question, a category or a table is 1 to 64 lower-case letters, digits, `_` or `-`.
- Messages are compared exactly, so two that differ in case or spacing contradict each other.
- Rows are equivalent if they have the same message, and one contains the other or they differ in just
  one question. Folding doesn't search for the fewest rows possible.
- An author's edit is kept as it's written. It's only folded by a decision or a later reshaping.
- A draft is altered only by decisions, and a decision can't be undone. For anything else, propose again.
- A change is stale once a table that it affects or a question that it relies on has changed, or another
  table has begun to ask the question that it reshapes. It can then only be read, rejected or withdrawn,
  even if all of that is put back.
- A split copies an example for each part, under the same name. Examples that come to have the same name
  and answers are folded into one.
- A review compares the published table's examples, even those that the draft leaves out. It doesn't
  compare those that an edit adds.
- A split or a decision that would take any table past a limit is refused whole. Shrink that table first.
- A table that loses its last question has one combination. Tables aren't deleted, but one can be emptied.
