# Reshaping clinical decision tables

This is an HTTP service for the people who write a hospital network's reminder rules. It keeps its data in
Postgres. The rules are kept as *tables*, where each row gives a message, such as "High dose", to people with
certain answers. Tables share their *questions*, such as age, and a question's possible answers are its *categories*.

The service's main job is to let an author *reshape* a question safely, by merging categories, splitting one or
deleting the question. It drafts a new version of every table that asks that question, and folds equivalent rows
together. A reviewer then sees which rows would contradict each other, who would get no message, and whose message
would change. Once people have settled each contradiction, the reviewer publishes all of the drafts at once.

Authors can also edit a table, restore an earlier version of it, or refresh a change that has gone stale while
it waited. The service is meant for invented examples, so don't put patient data in it.

## Running it

Build the server with `stet build`, and start it on a development database:

    export ADMIN_TOKEN=$(openssl rand -hex 16)
    kit/bin/with-database tmp/main &

To use a database of your own, which has to be Postgres 14 or later, replace the second line with this one:

    DATABASE_URL=postgres://user:password@localhost/reminders tmp/main &

The server creates its own SQL tables, and listens on 127.0.0.1:8080 unless you set `HOST` or `PORT`. Several
copies can share a database. If an earlier build has used that database, read [Upgrading](#upgrading) first.

## An example

Once the server has started on an empty database and printed `ready`, run this in the same shell.

```sh
api() { curl -s "127.0.0.1:8080$2" -H "Authorization: Bearer $1" ${3:+--json "$3"}; echo; }

# The admin adds an author and a reviewer.
api $ADMIN_TOKEN /accounts '{"name": "Ann", "role": "author"}'
api $ADMIN_TOKEN /accounts '{"name": "Rex", "role": "reviewer"}'
ann=$(api $ADMIN_TOKEN /accounts/2/token '{}' | cut -d'"' -f4)
rex=$(api $ADMIN_TOKEN /accounts/3/token '{}' | cut -d'"' -f4)

# Ann proposes a table, and Rex publishes it.
api $ann /questions '{"name": "age", "wording": "How old?", "categories": ["child", "adult", "senior"]}'
api $ann /tables/flu/edit '{"reason": "New season", "content": {
  "title": "Flu vaccine", "questions": ["age"],
  "rows": [{"when": {"age": ["adult"]}, "message": "Standard dose"},
           {"when": {"age": ["senior"]}, "message": "High dose"}],
  "examples": [{"name": "Ida", "answers": {"age": "senior"}}]}}'
api $rex /changes/1/publish '{"revision": 1}'

# Ann proposes to merge adults and seniors, and Rex reads the review of her draft.
api $ann /questions/age/merge '{"reason": "Simpler", "categories": ["adult", "senior"], "into": "grown"}'
api $rex /changes/2/tables/flu
```

The review shows that the two rows now contradict each other, so the merge can't be published yet. It also shows
that children still get no message, and that the outcome would change for adults, for seniors and so for Ida.
Here is that reply, with spaces added:

```json
{"revision": 1,
 "contradictions": {"total": 1, "items": [
   {"rows": [0, 1], "messages": ["Standard dose", "High dose"], "when": {"age": ["grown"]}, "published_rows": [0, 1]}]},
 "uncovered": {"total": 1, "items": [{"when": {"age": ["child"]}, "cases": 1}]},
 "newly_covered": {"total": 0, "items": []},
 "changed_examples": {"total": 1, "items": [
   {"name": "Ida", "answers": {"age": "senior"}, "before": {"message": "High dose"}, "after": {"mixed_rows": [0, 1]}}]},
 "changed_outcomes": {"total": 2, "items": [
   {"when": {"age": ["adult"]}, "cases": 1, "before": {"message": "Standard dose"}, "after": "mixed"},
   {"when": {"age": ["senior"]}, "cases": 1, "before": {"message": "High dose"}, "after": "mixed"}]},
 "before": {"title": "Flu vaccine", "questions": ["age"],
   "rows": [{"when": {"age": ["adult"]}, "message": "Standard dose"},
            {"when": {"age": ["senior"]}, "message": "High dose"}],
   "examples": [{"name": "Ida", "answers": {"age": "senior"}}]},
 "after": {"title": "Flu vaccine", "questions": ["age"],
   "rows": [{"when": {"age": ["grown"]}, "message": "Standard dose"},
            {"when": {"age": ["grown"]}, "message": "High dose"}],
   "examples": [{"name": "Ida", "answers": {"age": "grown"}}]}}
```

Rex chooses one of the two messages, publishes the merge, and tries a case against the new table.

```sh
api $rex /changes/2/decisions '{"revision": 1, "table_name": "flu", "rows": [0, 1], "message": "Standard dose"}'
api $rex /changes/2/publish '{"revision": 2}'
api $rex /tables/flu/try '{"answers": {"age": "grown"}}'
```

The last call replies with the table's version and the message:

```json
{"version":2,"message":"Standard dose"}
```

## What's proved and what's only tested

Stet's compiler proves these things for every input:

- No table is published with two rows that match the same answers and give different messages. That's checked at
  each publication, and it's proved that the check is exact and can't be skipped.
- Reshaping a question loses no message and invents none, so rows that collide are left for a person to settle.
  Splitting a category changes nobody's outcome, and nor does folding rows.
- Settling two rows changes only the answers that both match.
- A review lists every contradiction, every gap and every changed outcome, and nothing else.
- What's published is the stored draft, at the revision that the reviewer read.
- Given a table's history, a refresh only keeps a decision where the published outcomes haven't changed, and a
  restore gives everyone what the old version gave them.

The proofs stop at SQL and at HTTP, so these things are only tested:

- Each SQL statement reads and writes the right rows. That includes finding the tables that ask a question, telling
  whether a change is stale, and finding a table's history.
- Valid requests are accepted and act on what they name, each role can do only what it should, and the limits hold.
- Writes that overlap, crashes and lost replies leave the data whole.
- Data that an earlier build wrote is read correctly.

Postgres also refuses a commit that would publish only part of a change, or alter a closed one. The
[last section](#the-checks-in-detail) gives all of this in detail. To run the proofs and the tests, use `stet prove`
and `stet test --scripts`.

## Routes

| Route | Who | Body, or what it shows |
|-|-|-|
| `POST /accounts` | admin | `name`, and a `role` of `author`, `reviewer` or `admin` |
| `POST`, `DELETE /accounts/:id/token` | admin | Replaces or ends the account's token. Account 1's is `ADMIN_TOKEN`, so change that and restart instead |
| `POST /questions` | author | `name`, `wording`, `categories` |
| `POST /tables/:name/edit` | author | `reason`, `content`, and `based_on`, the table's version if it exists |
| `POST /tables/:name/restore` | author | `reason`, the `version` to bring back, and `based_on`, the table's version today |
| `POST /questions/:name/merge` | author | `reason`, `categories`, and the name to merge them `into` |
| `POST /questions/:name/split` | author | `reason`, `category`, and the names to split it `into` |
| `POST /questions/:name/delete` | author | `reason` |
| `POST /changes/:id/decisions` | its author, or a reviewer | `revision`, `table_name`, two `rows`, and the `message` for the cases that both match |
| `POST /changes/:id/decisions` | its author | `revision`, `table_name`, and a category to `follow` |
| `POST /changes/:id/publish` | reviewer | The `revision` that they read |
| `POST /changes/:id/reject` | reviewer | `comment` |
| `POST /changes/:id/withdraw` | its author | `comment` |
| `POST /changes/:id/refresh` | its author | The `revision` of a stale change |
| `GET /changes?status=open` | any account | The reviewers' queue. Others are `published`, `rejected` and `withdrawn` |
| `GET /changes/:id` | any account | Whether it `is_stale`, and each affected table with its `lost_cases` and totals |
| `GET /changes/:id/tables/:name` | any account | The table `before` and `after`, and its review |
| `GET /changes/:id/decisions` | any account | Who decided what |
| `GET /accounts`, `/questions`, `/questions/:name` | any account | |
| `GET /tables?question=age`, `/tables/:name` | any account | What's published |
| `POST /tables/:name/try` | any account | `answers`. It replies with their `message` or null, and saves nothing |
| `GET /healthz` | anyone | |

A row's `when` lists the categories that it allows, and a question that's left out allows them all. The order of
rows means nothing. An example answers every question. A *combination*, or *case*, is one answer to each of a
table's questions.

An edit, a restore, a merge, a split, a deletion and a refresh each propose a *change*, and reply with its `id`.
A list has up to 100 `items`, and a `next` to pass as `?after=`. A write that's repeated with the same
`Idempotency-Key` header is done once, except that replacing a token makes a new one each time.
A refusal has an `error`, and may have a `field` or a `code`: `name_taken`, `contradictions`,
`wrong_revision`, `stale`, `not_stale`, `cannot_refresh`, `cannot_restore`, `closed` or `token_is_a_setting`
with 409, `too_large` with 422, or `busy` with 503.

## Reviews and decisions

A review has five lists. Each has a `total` and up to 100 `items`, and `?skip=` gets the rest.
Combinations come in groups, so `total` counts groups, and each has its number of `cases`.

- `contradictions`: two `rows` of the draft, counted from 0, their `messages`, `when` both match, and
  the `published_rows` that matched those cases before.
- `uncovered`: combinations that no row of the draft matches.
- `newly_covered`: combinations of the published table that had no message, and would get one.
- `changed_examples`: each with its outcome `before` and `after`. An outcome is `"no_message"`,
  `{"message": …}`, or `{"mixed_rows": […]}` if those rows of the draft contradict each other, or
  it depends on a question that the example doesn't answer.
- `changed_outcomes`: combinations of the published table that have a message, and wouldn't have exactly
  that one. All of a group's have the same `before` and `after`. Those are outcomes like an example's,
  with plain `"mixed"` in place of `{"mixed_rows": […]}`. A table's totals count them as `changed_cases`.

The change's author or any reviewer can settle two rows that contradict each other, by choosing the message for
the cases that both match. A reviewer has to choose one of the two, and only the author can write a new one.

In a merge or a deletion, the author can settle a whole table by following one of the categories that
are merged or deleted. Everyone in those then gets what the published table gives the followed one, or no
message where it has none. That replaces the table's earlier decisions, and leaves no contradiction and
no more rows than are published. So it finishes a change where settling pairs is refused as `too_large`.

## Refreshing a stale change

A refresh proposes a new change with the same reason, at revision 1 and with no decisions of its own. That
shows the old one's id as `replaces`. The old one is withdrawn and shows `replaced_by`, and can still be read.

**A merge, a split or a deletion** is made again of today's question, for every table that asks it today.
It gets `cannot_refresh` if the question has been deleted, a category that it merges, splits or deletes has
been merged or split, or a name that it needs is taken.

- A combination is *untouched* if the old draft had it, and each published combination that leads to it has
  the outcome that it had then. It gets just what the old draft gave it, and any other is drafted afresh.
- Each part of a category that has since been split stands for that category. One that a merge has made is
  new, even under an old name.
- A whole table starts afresh if it has at any time gained or lost a question, or if carrying would take it
  past 500 rows. One that has had no change, or only to its title or examples, keeps its draft's rows.
- A table's `lost_cases` says where to look again. It counts the old draft's combinations that decisions had
  altered, carried ones included, and that aren't wholly carried over. It's 0 if there was no old draft, and
  in an edit, and later decisions don't alter it. It only counts what was lost from the change that's replaced,
  so look back along `replaces` for earlier losses.

**An edit,** as settled so far, is rewritten by each merge, split and deletion of its questions since, and is
based on today's version. Rows that then collide go to a person. It gets `cannot_refresh` if another edit of
the table has been published, or a change in which decisions altered the table's outcomes.

It also gets `cannot_refresh` if any one of those merges or deletions would join a combination to which it gives
a message to one to which it gives none. That's so whatever today's table gives, and even if a later split has
brought the old names back. The error names the question. A restore is refreshed as an edit is.

## Restoring a version

A restore proposes an edit that has an earlier version's title, questions, rows and examples. It's reviewed
against today's table, and published as the next version. An unknown table gets 404, then a `based_on` that
isn't today's gets `stale`, and then a `version` that the table has never had gets 400.

If the version's questions have been split or merged since, it's rewritten by each of those, so the draft has
today's categories. It gets `cannot_restore` if it's today's version, or if since then:

- categories have been merged that it gave different outcomes, counting no message as an outcome;
- one of its questions has been deleted;
- or a split has been published that would take it past a limit.

## Limits

A question has up to 64 categories. A table has up to 16 questions, 100,000 combinations, 500 rows
and 500 examples.

Allow up to ten seconds for each table that's at all of those limits, during which other requests on its core wait.
The server stops a request that computes for longer than that on one table, and it gets 500 and changes nothing.
Drafting or reviewing such a table usually takes a second or two. The slowest refreshes that have been measured took
about six seconds, for a followed merge of scattered rows with long accented messages, after an edit had replaced
every row. Restoring such a table, or refreshing an edit of it, takes about three seconds for each hundred reshapings
of its questions since, and has the same ten seconds. A request has ten minutes for all of its tables.

Writes take turns, so others wait while a large change is drafted or published. Each copy of the server takes
11 at a time, which is one that has its turn and ten that wait. A further one gets 503 `busy` at once, and changes
nothing. Reads and the admin's routes don't count, and don't wait for those turns. They use the database
connections that are left, so don't set `SQL_POOL` below its default of 16.

A write gets 401, and changes nothing, if its token has been ended or replaced when its turn comes. One whose
turn has already come may finish. A change's `closed_at` is from during the turn that closed it.

## Upgrading

The server brings an earlier build's database up to date as it starts. Stop the older copies when you upgrade.
They don't check a waiting write's token again, and a build from before following existed can't list the decisions
of a change that has been followed.

**Have reviewers compare each open change that has `replaces` with the change that it replaces.** One that an
earlier build refreshed wrongly can still be published. It may be an edit that gives a message to people whom its
author left out, or a merge that should have been refused.

A draft that was last altered before reviews had `changed_outcomes` shows that list too, but its `changed_cases` is
null until its next decision.

Earlier builds didn't always record whether a reshaping was published before a change was proposed, or before a
version was published. The server works that out from the ids, the tables' versions and the question as it was then.
Where those leave it open, it goes by the recorded times, and so does the order of those builds' reshapings. So it
can be wrong if the database's clock was set back, or if a proposal overlapped the deletion of a question that was
then added again just as it was. If that order doesn't lead to today's question, the change is stale and gets
`cannot_refresh`, or the version gets `cannot_restore`.

All of this is only tested. The tests start from changes that an earlier build left half settled or stale, from
versions that it published, and from random histories that are begun as the first build would have written them.

## The checks in detail

Here *rewriting* is what a merge, a split or a deletion does to a table before anyone has decided anything.

### What's proved of every table

- **Its rows and examples fit its questions.** It asks each question once, a row allows some of each
  one's categories and nothing else, and an example answers them all.
- **Its names mean what's stored.** Reading what an author wrote, and writing a table out, both keep
  each row's cases and message, and each example's answers. That a misspelled question or category in a
  row is refused, and not ignored, is only tested.
- **A merge or a split moves just the people that it names.** Each part comes from the split category
  alone, a merged category has everyone from those that it replaces and nobody else, and the others
  stay themselves. The question can be reshaped exactly when the names make sense and 64 categories are
  enough, though the change may still be too large for one of its tables.
- **A rewritten case has exactly the messages of the old cases that lead to it.** None is dropped and
  none is invented, so rows that collide stay as a contradiction. Every old case leads to a new one,
  every new case has an old one behind it, and the examples follow their cases.
- **A split changes no outcome,** and makes no contradiction.
- **Folding changes no outcome.**
- **Settling two rows changes only the cases that both match.** There the chosen message replaces
  those two, and any third message stays.
- **Following gives everyone in the merged or deleted categories just what the published table gives the
  followed one,** and the other categories keep their published outcomes. The title and the examples stay.
  It leaves no more rows than are published, and no contradiction. A category can be followed exactly
  when the change merges or deletes it.
- **A review lists every contradiction, uncovered combination, newly covered combination and changed
  example, once, and nothing else.** Each page is the part of its list that was asked for, with the
  right names, rows and outcomes, and each count of combinations is what counting them one by one
  would give.
- **Every published combination whose outcome would change is listed once,** in `newly_covered` or
  `changed_outcomes`, and no other is. Each combination in a group of `changed_outcomes` has that group's
  `before` and `after`, and `changed_cases` is their number.
- **A refresh carries a decision over only to untouched combinations.** Either the table starts afresh, or
  each untouched combination has just the old draft's messages and every other has just a fresh draft's, so
  its collisions stay. Either way `lost_cases` is what counting one by one would give, the title and the
  examples are the fresh draft's, and carrying never takes it past 500 rows. That a table only starts afresh
  when it has to, and that an unchanged one keeps its very rows, is only tested.
- **Restoring gives everyone just what the version gave them,** in whichever categories the reshapings since
  have put them. Nobody is left out, the title and the names of the questions stay, and the examples follow
  their cases. With no reshapings, the draft is exactly that version. Each merge since is checked on every
  restore, and it's proved that the check fails just when somebody's outcome would change. That nothing is
  refused needlessly is only tested. A refreshed restore is an ordinary edit, so a merge or a deletion can make
  its rows collide.
- **A refreshed edit or restore gives no message to anyone whom the old draft gave none.** It's the old draft,
  rewritten by each of the reshapings that are found. Each merge and deletion is checked on every refresh, and
  it's proved that the check fails just when somebody would gain a message.

The proofs about following and about reviews assume that the published table has no contradiction. The next
rule sees to that.

### What's proved of the routes

These rules say what a request may save, within its transaction. A few functions hold the SQL
that writes drafts, decisions, published tables and questions, and the proofs are about what those are given.

- **No table is published with two rows that match the same case and give different messages.** That's
  checked at each publication. It's proved that the check misses no such pair, refuses no other table,
  and can't be skipped.
- **A write waits for its turn, and then has its token checked again,** before it reads or writes any question,
  table or change, or writes an account. That the token is the caller's own, and that the check refuses an ended
  one, is only tested.
- **A new draft is what its author wrote, or just what rewriting the published table gave,** unless it's
  from a refresh or a restore. Every table that's found to ask the question gets one, and an edit has to name
  the version that it replaces.
- **A restore drafts the version that it finds for the requested number,** restored as above. It has to
  name today's version as its base, and it writes no published table.
- **Only a refresh carries decisions over, and only from the change that it replaces,** which is the one that
  the request named. That goes for an edit's decisions too.
- **A refreshed reshaping drafts each table afresh, or carries over that same table's old decisions** as above.
  Which of these refreshes are refused is only tested.
- **An edit isn't refreshed over a later edit or decision.** It's refused if it finds a later version of its
  table that came from an edit, or has an outcome that a decision altered. Otherwise the new draft is the old
  one, rewritten as above.
- **A change is only marked as replaced by its author,** while it's open, stale and at the revision that they
  named, and for the change that has just been added to replace it. Every refresh that succeeds does that.
- **Only a decision alters a draft,** just as its record says, and it raises the revision. Only the
  change's author can write a new message or follow a category, but telling the author from a reviewer is
  only tested.
- **A reviewer is shown the stored draft,** with its findings and its change's revision.
- **What's published is the stored draft, unaltered,** once the change is found to be open, at the
  revision that the reviewer named, and not stale. It's only marked as published when its question has
  been reshaped and each of its drafts has been saved.

Two jobs that these rules rely on are only tested:

- **Finding a table's history:** the version to restore, and the versions and reshapings that came after a
  version or a proposal.
- **Acting on what was asked for:** that a new or refreshed reshaping is the one that its author requested, and
  that a decision or a publication goes to the change and the table that the request named.

The proofs stop at the SQL and at HTTP. They don't say which rows a statement reads or writes, that a
turn keeps other writes out, that a failed transaction is rolled back, or that a request is ever
accepted. They're about calls that return, so they don't rule out a panic.

### What's checked as it runs

A stored table is refused when it's read if its rows or examples don't fit its questions. And whichever
route or program writes, Postgres refuses a commit (src/database.stet) that would:

- leave a published table with a question that isn't the current one;
- publish anything but a published change's draft, or replace a version that the draft wasn't based on;
- give a table any version number but its next;
- mark a change as published without all of its drafts, alter a closed change, or remove any change;
- alter a draft without a decision and a new revision, or add or remove one after it was proposed;
- replace a change twice, add its replacement without withdrawing it, or mark it as replaced without one;
- alter a draft's `lost_cases`;
- record a decision that isn't either a settled pair or a followed category;
- alter or remove a decision, or alter which table or reshaping a change proposes.

Those checks add about 25 ms to publishing a table that's at all of the limits.

### How the rest is tested

- **Tests try every case of small tables.** They check that folding leaves nothing to fold, after following
  too, that settling comes to an end, and that a removed row isn't listed in pieces. They also check
  rewriting, following, comparing, carrying, refreshing an edit and restoring a second way.
- **Tests call the API, on Postgres.** They check that valid requests are accepted, who may do what, the limits,
  which changes are stale, finding the tables that ask a question, storing a change's totals, trying a case,
  and that each statement does what its function says. They include races, long writes among short
  ones, crashes and lost replies.
- **Random histories are compared with a plain model,** for their outcomes, reviews, totals, staleness, refreshes
  and restores.
- **Tests make writes wait.** They check that each is refused once its token is ended, its `closed_at`, the limit on
  how many wait, and that reads and the admin's routes are answered meanwhile.
- **Tests send plain SQL,** to check that each of the database's rules refuses a bad write.
- **Two scripts run the built program.** test/largest.py sends and refreshes the largest tables, and finishes a merge
  that settling pairs has taken to the row limit. test/longest.py restores and refreshes one past 200 reshapings, and
  has forty of the largest edits wait behind a long merge.

The logic is in src/model/, and the routes are in src/. AGENTS.md is a guide to the code, and NOTES.md has the rules
that must always hold.
