# Reshaping clinical decision tables

An HTTP service, on Postgres, for the authors of reminder rules. A *table* maps combinations of
answers to messages, and tables share their *questions*. When an author merges categories, splits
one or deletes a question, the service drafts every affected table and folds its equivalent rows.
Reviewers see the contradictions, the uncovered combinations and the examples whose outcomes would
change. Once people have settled each contradiction, a reviewer publishes all of the drafts at once.

It's for invented examples. Don't put patient data in it.

## Running it

Build it with `stet build`, and give it a database (Postgres 14 or later). It creates its own SQL
tables, and listens on 127.0.0.1:8080 unless you set `HOST` or `PORT`. Copies can share a database.

    export ADMIN_TOKEN=$(openssl rand -hex 16)
    DATABASE_URL=postgres://user:password@localhost/reminders tmp/main

To try it on a development database, run `kit/bin/with-database tmp/main` in place of the second line.

## An example

```sh
api() { curl -s "127.0.0.1:8080$2" -H "Authorization: Bearer $1" ${3:+--json "$3"}; echo; }

# The admin adds an author and a reviewer.
api $ADMIN_TOKEN /accounts '{"name": "Ann", "role": "author"}'
api $ADMIN_TOKEN /accounts '{"name": "Rex", "role": "reviewer"}'
ann=$(api $ADMIN_TOKEN /accounts/2/token '{}' | cut -d'"' -f4)
rex=$(api $ADMIN_TOKEN /accounts/3/token '{}' | cut -d'"' -f4)

# Ann proposes a table, and Rex publishes it.
api $ann /questions '{"name": "age", "wording": "How old?", "categories": ["child", "adult", "senior"]}'
api $ann /tables/flu/edit '{"reason": "New season", "content": {
  "title": "Flu vaccine", "questions": ["age"],
  "rows": [{"when": {"age": ["adult"]}, "message": "Standard dose"},
           {"when": {"age": ["senior"]}, "message": "High dose"}],
  "examples": [{"name": "Ida", "answers": {"age": "senior"}}]}}'
api $rex /changes/1/publish '{"revision": 1}'

# Her merge makes the two rows collide, so it can't be published until someone decides.
api $ann /questions/age/merge '{"reason": "Simpler", "categories": ["adult", "senior"], "into": "grown"}'
api $rex /changes/2/tables/flu
api $rex /changes/2/decisions '{"revision": 1, "table_name": "flu", "rows": [0, 1], "message": "Standard dose"}'
api $rex /changes/2/publish '{"revision": 2}'
api $rex /tables/flu/try '{"answers": {"age": "grown"}}'
```

A row's `when` lists the categories that it allows, and a question that's left out allows them all.
The order of rows means nothing. An example answers every question.

## Routes

| Route | Who | Body, or what it shows |
|-|-|-|
| `POST /accounts` | admin | `name`, and a `role` of `author`, `reviewer` or `admin` |
| `POST`, `DELETE /accounts/:id/token` | admin | Replaces or ends the account's token |
| `POST /questions` | author | `name`, `wording`, `categories` |
| `POST /tables/:name/edit` | author | `reason`, `content`, and `based_on`, the table's version if it exists |
| `POST /questions/:name/merge` | author | `reason`, `categories`, and the name to merge them `into` |
| `POST /questions/:name/split` | author | `reason`, `category`, and the names to split it `into` |
| `POST /questions/:name/delete` | author | `reason` |
| `POST /changes/:id/decisions` | its author, or a reviewer | `revision`, `table_name`, two `rows`, and the `message` for the cases that both match |
| `POST /changes/:id/publish` | reviewer | The `revision` that they read |
| `POST /changes/:id/reject` | reviewer | `comment` |
| `POST /changes/:id/withdraw` | its author | `comment` |
| `GET /changes?status=open` | any account | The reviewers' queue. Others are `published`, `rejected` and `withdrawn` |
| `GET /changes/:id` | any account | Whether it `is_stale`, and each affected table with its totals |
| `GET /changes/:id/tables/:name` | any account | The table `before` and `after`, and its review |
| `GET /changes/:id/decisions` | any account | Who decided what |
| `GET /accounts`, `/questions`, `/questions/:name` | any account | |
| `GET /tables?question=age`, `/tables/:name` | any account | What's published |
| `POST /tables/:name/try` | any account | `answers`. It replies with their `message` or null, and saves nothing |
| `GET /healthz` | anyone | |

An edit, a merge, a split and a deletion each propose a *change*, and reply with its `id`. A list
has up to 100 `items`, and a `next` to pass as `?after=`. A write that's repeated with the same
`Idempotency-Key` header is done once. A refusal has an `error`, and may have a `field` or a `code`:
`name_taken`, `contradictions`, `wrong_revision`, `stale` or `closed` with 409, or `too_large` with 422.

A review has four lists. Each has a `total` and up to 100 `items`, and `?skip=` gets the rest.

- `contradictions`: two `rows` of the draft, counted from 0, their `messages`, `when` both match, and
  the `published_rows` that matched those cases before.
- `uncovered`: combinations that no row of the draft matches.
- `newly_covered`: combinations of the published table that had no message, and would get one.
- `changed_examples`: each with its outcome `before` and `after`. An outcome is `"no_message"`,
  `{"message": …}`, or `{"mixed_rows": […]}` if those rows of the draft contradict each other, or
  it depends on a question that the example doesn't answer.

## Limits

A question has up to 64 categories. A table has up to 16 questions, 100,000 combinations, 500 rows
and 500 examples. One that's at all of those limits takes about a second to draft or review, during
which other requests on its core wait. A request has ten minutes for all of its tables.

## What's proved

- **No table is published with two rows that match the same case and give different messages.** That's
  checked at each publication. It's proved that the check misses no such pair, and that the one
  function that saves a published table is only called once it has passed.
- **Rewriting a table never drops a case's message,** so rows that collide stay until they're settled.
- **Rewriting a table for a split changes no outcome.** Each part gets exactly the messages of the
  category that it came from, and the other categories keep theirs.
- **Folding changes no outcome.**
- **Settling two rows changes only the cases that both match.** There the chosen message replaces
  those two, and any third message stays.
- **The search for uncovered combinations finds all of them, and nothing else.**

Those are about tables in memory. The rest is only tested:

- Against trying every case of small tables: which new category each old one becomes, which the claims
  about rewriting take as given, that a merge or a deletion invents no message, that each
  contradiction is real, that folding leaves nothing to fold, the counts, the newly covered
  combinations, and the changed examples.
- Through the API, on Postgres: reading, storing and showing tables and reviews, who may do what,
  refusing stale changes, and that a change reaches all of its tables or none. That includes races,
  crashes, lost replies and random histories of changes. test/largest.py sends the largest tables.

The logic is in src/model/, and the routes are in src/. NOTES.md has the open questions.
