// The SQL tables.
import server/db
import server/db_rules
import server/idempotency_sql

pub type Migrations {}

// At startup the server runs any of these that it hasn't run before. To change a table, add a step
// at the end, and never edit one that has run.
pub Migrations is db.Schema {
  steps = [
    db.app_id("1245f1bef6d18b8e"),
    idempotency_sql.create_table,
    db.step(
      "create_account",
      """
        create table account (
          id bigserial primary key,
          name text not null,
          role text not null check (role in ('author', 'reviewer', 'admin')),
          token_hash bytea unique);
        insert into account (name, role) values ('admin', 'admin')
        """,
    ),
    db.step(
      "create_question",
      """
        create table question (
          name text primary key,
          wording text not null,
          categories text[] not null)
        """,
    ),
    db.step(
      "create_change",
      """
        create table change (
          id bigserial primary key,
          author_id bigint not null references account,
          reason text not null,
          edited_table text,
          status text not null default 'open'
            check (status in ('open', 'published', 'rejected', 'withdrawn')),
          revision bigint not null default 1,
          proposed_at timestamptz not null default now(),
          closed_by bigint references account,
          closed_at timestamptz,
          constraint closed_by_someone check ((status = 'open') = (closed_by is null)),
          constraint published_by_another check (status <> 'published' or closed_by <> author_id));
        create table draft (
          change_id bigint not null references change,
          name text not null,
          based_on bigint,
          before jsonb,
          after jsonb not null,
          primary key (change_id, name));
        create table published (
          name text primary key,
          version bigint not null,
          change_id bigint not null references change,
          title text not null,
          questions text[] not null,
          content jsonb not null)
        """,
    ),
    db.step(
      "add_reshaping",
      """
        alter table change
          add column reshaping jsonb,
          add constraint does_one_thing check ((edited_table is null) <> (reshaping is null))
        """,
    ),
    db.step(
      "add_reviews",
      """
        alter table draft add column totals jsonb not null;
        create index change_by_status on change (status, id)
        """,
    ),
    db.step(
      "create_decision",
      """
        create table decision (
          change_id bigint not null,
          revision bigint not null,
          table_name text not null,
          cases jsonb not null,
          messages text[] not null,
          message text not null,
          decided_by bigint not null references account,
          decided_at timestamptz not null default now(),
          primary key (change_id, revision),
          foreign key (change_id, table_name) references draft)
        """,
    ),
    db.step("add_comment", "alter table change add column comment text"),
    db_rules.on_update("closed_change_is_final", "change", "old.status = 'open'"),

    // A rule with a subquery keeps a copy of each `new` or `old` column that it names until the
    // commit. A table's content can be megabytes, so these look that up instead.

    // A published table's copy of each question is the current one. With `always`, adding a
    // question would read every published table.
    db_rules.on_insert("new_table_has_current_questions", "published", has_current_questions),
    db_rules.on_update("table_has_current_questions", "published", has_current_questions),
    db_rules.on_update(
      "reshaping_reaches_every_table",
      "question",
      """
        not exists (
          select 1 from published where old.name = any(published.questions)
            and published.content->'questions'->(array_position(published.questions, old.name) - 1)
              is distinct from
              jsonb_build_object('name', new.name, 'wording', new.wording, 'categories', new.categories))
        """,
    ),
    db_rules.on_delete(
      "deletion_reaches_every_table",
      "question",
      """
        not exists (select 1 from published where old.name = any(published.questions))
        """,
    ),

    // A table is only ever the draft of a published change, and replaces what that was based on.
    db_rules.on_insert(
      "new_table_is_its_draft",
      "published",
      """
        new.version = 1 and exists (
          select 1 from draft join change on change.id = draft.change_id
            join published on published.name = draft.name
          where draft.change_id = new.change_id and draft.name = new.name and draft.based_on is null
            and change.status = 'published' and draft.after = published.content)
        """,
    ),
    db_rules.on_update(
      "table_is_its_draft",
      "published",
      """
        new.name = old.name and new.version = old.version + 1 and exists (
          select 1 from draft join change on change.id = draft.change_id
            join published on published.name = draft.name
          where draft.change_id = new.change_id and draft.name = new.name and draft.based_on = old.version
            and change.status = 'published' and draft.after = published.content)
        """,
    ),
    db_rules.on_delete("table_is_kept", "published", "false"),
    db_rules.on_update(
      "change_is_published_whole",
      "change",
      """
        new.status <> 'published' or not exists (
          select 1 from draft where draft.change_id = new.id and not exists (
            select 1 from published where published.name = draft.name and published.change_id = new.id))
        """,
    ),

    // A revision stands for one set of drafts, and each step from one to the next is on the record.
    // A row whose time is `now()` was added by this same transaction.
    db_rules.on_insert(
      "draft_comes_with_its_change",
      "draft",
      """
        exists (select 1 from change where change.id = new.change_id and change.proposed_at = now())
        """,
    ),
    db_rules.on_update(
      "draft_keeps_its_base",
      "draft",
      """
        (new.change_id, new.name, new.based_on, new.before)
          is not distinct from (old.change_id, old.name, old.based_on, old.before)
        """,
    ),
    db_rules.on_update(
      "only_a_decision_alters_a_draft",
      "draft",
      """
        exists (
          select 1 from decision join change on change.id = decision.change_id
          where decision.change_id = new.change_id and decision.table_name = new.name
            and decision.decided_at = now() and change.status = 'open')
        """,
    ),
    db_rules.on_delete("draft_is_kept", "draft", "false"),
    db_rules.always(
      "each_decision_is_a_revision",
      "change",
      """
        revision = 1 + (select count(*) from decision where decision.change_id = change.id)
        """,
    ),
    db_rules.on_update("decision_is_final", "decision", "false"),
    db_rules.on_delete("decision_is_kept", "decision", "false"),
    db_rules.on_update(
      "proposal_is_fixed",
      "change",
      """
        (new.author_id, new.edited_table, new.reshaping)
          is not distinct from (old.author_id, old.edited_table, old.reshaping)
        """,
    ),
    db.step(
      "create_overtaken",
      "create table overtaken (change_id bigint primary key references change)",
    ),

    // Its token is ADMIN_TOKEN, and a stored one would outlast a change of that.
    db.step(
      "first_admin_has_no_stored_token",
      """
        update account set token_hash = null where id = 1;
        alter table account
          add constraint first_admin_has_no_stored_token check (id <> 1 or token_hash is null)
        """,
    ),

    // A change is only closed by an update, which the rules above check.
    db_rules.on_insert("change_begins_open", "change", "new.status = 'open'"),
    db_rules.on_delete("change_is_kept", "change", "false"),
    db.step(
      "add_follow",
      """
        alter table decision
          add column follow text,
          alter column cases drop not null,
          alter column messages drop not null,
          alter column message drop not null,
          add constraint settles_a_pair_or_follows
            check (num_nonnulls(cases, messages, message) = case when follow is null then 3 else 0 end)
        """,
    ),

    // Timestamps say when a transaction began, which isn't always the order of the turns. Ids are
    // given out in turn, so `published_after` is the newest change's id when this one was
    // published.
    db.step("add_published_after", "alter table change add column published_after bigint"),

    // A replaced change is closed, so it's final. It and its replacement name each other.
    db.step(
      "add_replacement",
      """
        alter table change
          add column replaces bigint unique references change,
          add column replaced_by bigint unique references change,
          add constraint replaced_is_withdrawn check (replaced_by is null or status = 'withdrawn')
        """,
    ),
    db_rules.on_insert(
      "replacement_withdraws_the_old",
      "change",
      """
        new.replaces is null or exists (
          select 1 from change replaced where replaced.id = new.replaces and replaced.replaced_by = new.id)
        """,
    ),
    db_rules.on_update(
      "replaced_change_has_a_replacement",
      "change",
      """
        new.replaces is not distinct from old.replaces and (new.replaced_by is null or exists (
          select 1 from change replacement where replacement.id = new.replaced_by and replacement.replaces = new.id))
        """,
    ),
    db.step("index_draft_by_name", "create index draft_by_name on draft (name)"),
    db.step("add_lost_cases", "alter table draft add column lost_cases bigint not null default 0"),
    db_rules.on_update("draft_keeps_its_lost_cases", "draft", "new.lost_cases = old.lost_cases"),

    // Postgres takes a unique column for a key, so changing it waits for any write that has
    // referred to the account. A partial index doesn't make it one.
    db.step(
      "token_is_not_a_key",
      """
        alter table account drop constraint account_token_hash_key;
        create unique index account_by_token on account (token_hash) where token_hash is not null
        """,
    ),
  ]
}

// This is part of two steps that have run, so don't edit it. It also ties the `questions` column,
// by which a reshaping finds its tables, to the content.
const has_current_questions: Literal = """
  (select published.content->'questions' from published where published.name = new.name) = (
    select coalesce(jsonb_agg(
      jsonb_build_object('name', question.name, 'wording', question.wording, 'categories', question.categories)
      order by asked.place), '[]')
    from unnest(new.questions) with ordinality as asked (name, place)
      left join question on question.name = asked.name)
  """
