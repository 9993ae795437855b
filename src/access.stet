// Who is calling, and which rows they may reach. A statement takes each table from one of these
// functions, so a handler can't write what its caller's role doesn't allow.

import error
import json { Json }
import keys
import sql { Row }
import server/auth
import server/db { Tx }
import server/http { SignedIn, Staff }
import server/tables
import server/verbs

// ## Callers

// The library knows a role by its position, and treats the last as staff.
pub type Role = author | reviewer | admin
pub Role is Json
pub Role is Row

// The first migration adds this account.
pub const first_admin_id = 1

data TokenOwner is Row { id: Int, role: Role }

// An account, and the token that it signed in with. The first admin's has no hash.
pub type Bearer { account_id: Int, token_hash: [u8; 32]? }

// The first admin's token is a setting. Every other is stored, as its hash.
pub fn sign_in(request: http.SignInRequest, admin_token: keys.Key) -> auth.SignIn<Bearer> {
  proof = auth.verify_key("ADMIN_TOKEN", request.bearer(), admin_token) catch e {
    return auth.key_unavailable(e)
  }

  if proof is not none {
    return auth.by_proof_lookup_with_id(
      proof,
      _ => :found(Bearer { account_id: first_admin_id, token_hash: none }, Int(Role.admin)),
      account_key,
    )
  }

  auth.by_hash_with_id(request.bearer(), find_bearer, account_key)
}

fn find_bearer(take hash: [u8; 32]) -> auth.LookupResult<Bearer> {
  owner = Accounts.whole().find_by_token<TokenOwner>("token_hash", hash) else return :unknown
  :found(Bearer { account_id: owner.id, token_hash: hash }, Int(owner.role))
}

// An idempotency key belongs to the account, whichever of its tokens is used.
fn account_key(bearer: Bearer) -> Text { "{bearer.account_id}" }

// Fails if the token has been ended or replaced since it signed in.
pub fn Bearer.check_token(self, edit tx: Tx) {
  hash = @token_hash else return
  owner = tx.one<Int>("select id from {Accounts.rows()} where token_hash = {hash}")
  if owner is none { fail error.new(401, "sign in to do this") }
}

// Roles don't rank, so these test for exactly one.
fn has_role(caller: SignedIn<Bearer>, role: Role) -> Bool { caller.role == Int(role) }

pub check Author { pub id: Int, pub bearer: Bearer }

pub Author is verbs.Caller<Bearer> {
  checks = ["author"]

  fn admit(take by: SignedIn<Bearer>, _given: (), edit _tx: verbs.NoDatabase) -> Author {
    if not has_role(by, :author) { fail error.forbidden("Only an author may do that.") }
    Author { id: by.id.account_id, bearer: by.id }
  }
}

pub check Reviewer { pub id: Int, pub bearer: Bearer }

pub Reviewer is verbs.Caller<Bearer> {
  checks = ["reviewer"]

  fn admit(take by: SignedIn<Bearer>, _given: (), edit _tx: verbs.NoDatabase) -> Reviewer {
    if not has_role(by, :reviewer) { fail error.forbidden("Only a reviewer may do that.") }
    Reviewer { id: by.id.account_id, bearer: by.id }
  }
}

// An author or a reviewer.
pub check Participant { id: Int, pub bearer: Bearer, is_reviewer: Bool }

pub Participant is verbs.Caller<Bearer> {
  checks = ["author or reviewer"]

  fn admit(take by: SignedIn<Bearer>, _given: (), edit _tx: verbs.NoDatabase) -> Participant {
    is_reviewer = has_role(by, :reviewer)
    if not is_reviewer and not has_role(by, :author) {
      fail error.forbidden("Only an author or a reviewer may do that.")
    }

    Participant { id: by.id.account_id, bearer: by.id, is_reviewer }
  }
}

// Someone who may alter one change, which is its author or any reviewer.
pub check Party { pub id: Int, pub is_author: Bool, pub change_id: Int }

pub fn Participant.as_party(self, change_id: Int, author_id: Int) -> Party {
  is_author = @id == author_id
  if not is_author and not @is_reviewer { fail error.forbidden("That's another author's change.") }
  Party { id: @id, is_author, change_id }
}

pub fn Author.as_party(self, change_id: Int, author_id: Int) -> Party {
  Participant { id: @id, bearer: @bearer, is_reviewer: false }.as_party(change_id, author_id)
}

// ## Tables
// Everyone who is signed in may read all but the hashes of tokens.

pub type Accounts {}

Accounts is tables.Shared {
  name = "account"
  fixed = ["role"]
}

pub data Person is Json, Row { id: Int, name: Text, role: Role }

pub fn people() -> sql.Rows<Person> { "select id, name, role from {Accounts.rows()}" }

pub fn accounts_for_admin(_: Staff<Bearer>) -> sql.Writable<Accounts, sql.Everyone> {
  Accounts.rows()
}

pub type Questions {}

Questions is tables.Shared {
  name = "question"
  fixed = ["name"]
}

pub fn questions() -> sql.Rows<Questions> { Questions.rows().read_only() }
pub fn questions_to_add(_: Author) -> sql.Writable<Questions, sql.Everyone> { Questions.rows() }

pub fn questions_to_reshape(_: Reviewer) -> sql.Writable<Questions, sql.Everyone> {
  Questions.rows()
}

pub type Published {}

Published is tables.Shared {
  name = "published"
  fixed = ["name"]
}

pub fn published() -> sql.Rows<Published> { Published.rows().read_only() }

pub fn published_to_replace(_: Reviewer) -> sql.Writable<Published, sql.Everyone> {
  Published.rows()
}

pub type Changes {}

Changes is tables.Shared {
  name = "change"
  fixed = ["author_id", "replaces"]
}

pub fn changes() -> sql.Rows<Changes> { Changes.rows().read_only() }
pub fn changes_to_add(_: Author) -> sql.Writable<Changes, sql.Everyone> { Changes.rows() }
pub fn changes_to_review(_: Reviewer) -> sql.Writable<Changes, sql.Everyone> { Changes.rows() }

pub fn Party.change(self) -> sql.Writable<Changes, sql.Everyone> {
  Changes.rows().where("id = {@change_id}")
}

// The changes whose questions another change has reshaped, or put in a table, while they were open.
pub type Overtaken {}
Overtaken is tables.Shared { name = "overtaken" }

pub fn overtaken() -> sql.Rows<Overtaken> { Overtaken.rows().read_only() }
pub fn overtaken_to_add(_: Reviewer) -> sql.Writable<Overtaken, sql.Everyone> { Overtaken.rows() }

pub type Drafts {}

Drafts is tables.Shared {
  name = "draft"
  fixed = ["change_id", "name", "based_on", "before", "lost_cases"]
}

pub fn drafts() -> sql.Rows<Drafts> { Drafts.rows().read_only() }
pub fn drafts_to_add(_: Author) -> sql.Writable<Drafts, sql.Everyone> { Drafts.rows() }

pub fn Party.drafts(self) -> sql.Writable<Drafts, sql.Everyone> {
  Drafts.rows().where("change_id = {@change_id}")
}

pub type Decisions {}
Decisions is tables.Shared { name = "decision" }

pub fn decisions() -> sql.Rows<Decisions> { Decisions.rows().read_only() }
pub fn decisions_to_add(_: Party) -> sql.Writable<Decisions, sql.Everyone> { Decisions.rows() }
