// The admin adds accounts, and hands out their tokens.
import error
import json { Json }
import sql { Row }
import server/auth
import server/db { Page, Tx }
import server/http { Created, SignedIn, Staff }
import server/owned
import server/row
import server/verbs { Verbs }
import ./access { Bearer, Person, Role }
import ./model/words { Label }
import ./turns

pub fn add_routes(edit router: http.Router<Bearer>) {
  router.read("GET /accounts", list_accounts)
  router.change("POST /accounts", add_account)

  // A token is never stored, so a retry can't be sent the same one. It gets a new one.
  router.change("POST /accounts/:id/token", replace_token, key: :ignored)
  router.change("DELETE /accounts/:id/token", revoke_token)
}

// Changes and decisions only have an account's id, so this is how to tell whose they are.
fn list_accounts(_: SignedIn<Bearer>, paging: owned.Wanted<100>) -> Page<Person> {
  db.page<Person>(access.people(), "id", paging.page())
}

data NewAccount is Json { name: Label, role: Role }
data Added is Json, Row { id: Int }

fn add_account(admin: Staff<Bearer>, edit tx: Tx, new: NewAccount) -> Created<Added> {
  turns.wait_for_accounts(edit tx, admin.id)
  Created(row.required(tx.execute_one<Added>("""
    insert into {access.accounts_for_admin(admin)} (name, role) values ({new.name}, {new.role})
    returning id
    """)))
}

fn replace_token(admin: Staff<Bearer>, edit tx: Tx, id: Int) -> http.Response {
  token = auth.new_token()
  set_token(edit tx, admin, id, token.hash)
  http.json_with_token(201, "token", token)
}

fn revoke_token(admin: Staff<Bearer>, edit tx: Tx, id: Int) { set_token(edit tx, admin, id, none) }

// The account's last token stops working.
fn set_token(edit tx: Tx, admin: Staff<Bearer>, id: Int, hash: [u8; 32]?) {
  if id == access.first_admin_id {
    fail error.conflict(
      "That account's token is ADMIN_TOKEN. Change that setting, and restart.",
      code: "token_is_a_setting",
    )
  }

  turns.wait_for_accounts(edit tx, admin.id)
  tx.must_change(
    "update {access.accounts_for_admin(admin)} set token_hash = {hash} where id = {id}"
  )
}
