# Notes

## Open questions
The spec leaves these open. Each says what the service does until the owner decides.

- **May a table with uncovered combinations be published?** Yes. A combination with no row means
  no reminder, so gaps are reported and don't block. Only contradictions block.
- **What if a merge or a deletion joins a combination that has a message to one that has none?** The
  message spreads to both. That isn't a collision between rows, so it doesn't block, but the review
  lists it as newly covered.
- **Who is the person that a collision goes to?** The change's author or any reviewer. Only the
  author may write a new message, since a reviewer could then publish their own words unread.
- **Does a split need review, although it changes no outcome?** Yes, like every change.

## Rules that must always hold
1. No published table has two rows that match the same case and give different messages.
2. Rows that collide with different messages always go to a person. The service never picks a winner.
3. Splitting a category changes no outcome, until an author deliberately edits a table.
4. Folding rows together changes no outcome.
5. A change reaches every table that asks its question, or none of them.
6. What's published is what a reviewer saw, and it never overwrites work that its author hadn't seen.
7. A review leaves out no contradiction, uncovered combination or changed example.
