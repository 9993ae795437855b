// Who is calling, and which rows they may reach. A statement takes each table from one of these
// functions, so a handler can't write what its caller's role doesn't allow.

import error
import json { Json }
import keys
import sql { Row }
import server/auth
import server/http { SignedIn, Staff }
import server/tables
import server/verbs

// ## Callers

// The library knows a role by its position, and treats the last as staff.
pub type Role = author | reviewer | admin
pub Role is Json
pub Role is Row

// The first migration adds this account.
pub const first_admin_id = 1

data TokenOwner is Row { id: Int, role: Role }

// The first admin's token is a setting. Every other is stored, as its hash.
pub fn sign_in(request: http.SignInRequest, admin_token: keys.Key) -> auth.SignIn<Text> {
  proof = auth.verify_key("ADMIN_TOKEN", request.bearer(), admin_token) catch e {
    return auth.key_unavailable(e)
  }

  if proof is not none {
    return auth.by_proof_lookup(proof, _ => :found("{first_admin_id}", Int(Role.admin)))
  }

  auth.by_hash(request.bearer(), hash => {
    owner = Accounts.whole().find_by_token<TokenOwner>("token_hash", hash) else return :unknown
    :found("{owner.id}", Int(owner.role))
  })
}

// Roles don't rank, so these test for exactly one.
fn has_role(caller: SignedIn<Text>, role: Role) -> Bool { caller.role == Int(role) }

fn account_id(caller: SignedIn<Text>) -> Int {
  caller.id.to_int() else panic("sign_in only gives numbers as ids")
}

pub check Author { pub id: Int }

pub Author is verbs.Caller<Text> {
  checks = ["author"]

  fn admit(take by: SignedIn<Text>, _given: (), edit _tx: verbs.NoDatabase) -> Author {
    if not has_role(by, :author) { fail error.forbidden("Only an author may do that.") }
    Author { id: account_id(by) }
  }
}

pub check Reviewer { pub id: Int }

pub Reviewer is verbs.Caller<Text> {
  checks = ["reviewer"]

  fn admit(take by: SignedIn<Text>, _given: (), edit _tx: verbs.NoDatabase) -> Reviewer {
    if not has_role(by, :reviewer) { fail error.forbidden("Only a reviewer may do that.") }
    Reviewer { id: account_id(by) }
  }
}

// An author or a reviewer.
pub check Participant { id: Int, is_reviewer: Bool }

pub Participant is verbs.Caller<Text> {
  checks = ["author or reviewer"]

  fn admit(take by: SignedIn<Text>, _given: (), edit _tx: verbs.NoDatabase) -> Participant {
    is_reviewer = has_role(by, :reviewer)
    if not is_reviewer and not has_role(by, :author) {
      fail error.forbidden("Only an author or a reviewer may do that.")
    }

    Participant { id: account_id(by), is_reviewer }
  }
}

// Someone who may alter one change, which is its author or any reviewer.
pub check Party { pub id: Int, pub is_author: Bool, pub change_id: Int }

pub fn Participant.as_party(self, change_id: Int, author_id: Int) -> Party {
  is_author = @id == author_id
  if not is_author and not @is_reviewer { fail error.forbidden("That's another author's change.") }
  Party { id: @id, is_author, change_id }
}

pub fn Author.as_party(self, change_id: Int, author_id: Int) -> Party {
  Participant { id: @id, is_reviewer: false }.as_party(change_id, author_id)
}

// ## Tables
// Everyone who is signed in may read all but the hashes of tokens.

pub type Accounts {}

Accounts is tables.Shared {
  name = "account"
  fixed = ["role"]
}

pub data Person is Json, Row { id: Int, name: Text, role: Role }

pub fn people() -> sql.Rows<Person> { "select id, name, role from {Accounts.rows()}" }

pub fn accounts_for_admin(_: Staff<Text>) -> sql.Writable<Accounts, sql.Everyone> {
  Accounts.rows()
}

pub type Questions {}

Questions is tables.Shared {
  name = "question"
  fixed = ["name"]
}

pub fn questions() -> sql.Rows<Questions> { Questions.rows().read_only() }
pub fn questions_to_add(_: Author) -> sql.Writable<Questions, sql.Everyone> { Questions.rows() }

pub fn questions_to_reshape(_: Reviewer) -> sql.Writable<Questions, sql.Everyone> {
  Questions.rows()
}

pub type Published {}

Published is tables.Shared {
  name = "published"
  fixed = ["name"]
}

pub fn published() -> sql.Rows<Published> { Published.rows().read_only() }

pub fn published_to_replace(_: Reviewer) -> sql.Writable<Published, sql.Everyone> {
  Published.rows()
}

pub type Changes {}

Changes is tables.Shared {
  name = "change"
  fixed = ["author_id", "replaces"]
}

pub fn changes() -> sql.Rows<Changes> { Changes.rows().read_only() }
pub fn changes_to_add(_: Author) -> sql.Writable<Changes, sql.Everyone> { Changes.rows() }
pub fn changes_to_review(_: Reviewer) -> sql.Writable<Changes, sql.Everyone> { Changes.rows() }

pub fn Party.change(self) -> sql.Writable<Changes, sql.Everyone> {
  Changes.rows().where("id = {@change_id}")
}

// The changes whose questions another change has reshaped, or put in a table, while they were open.
pub type Overtaken {}
Overtaken is tables.Shared { name = "overtaken" }

pub fn overtaken() -> sql.Rows<Overtaken> { Overtaken.rows().read_only() }
pub fn overtaken_to_add(_: Reviewer) -> sql.Writable<Overtaken, sql.Everyone> { Overtaken.rows() }

pub type Drafts {}

Drafts is tables.Shared {
  name = "draft"
  fixed = ["change_id", "name", "based_on", "before", "lost_cases"]
}

pub fn drafts() -> sql.Rows<Drafts> { Drafts.rows().read_only() }
pub fn drafts_to_add(_: Author) -> sql.Writable<Drafts, sql.Everyone> { Drafts.rows() }

pub fn Party.drafts(self) -> sql.Writable<Drafts, sql.Everyone> {
  Drafts.rows().where("change_id = {@change_id}")
}

pub type Decisions {}
Decisions is tables.Shared { name = "decision" }

pub fn decisions() -> sql.Rows<Decisions> { Decisions.rows().read_only() }
pub fn decisions_to_add(_: Party) -> sql.Writable<Decisions, sql.Everyone> { Decisions.rows() }
