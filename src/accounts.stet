// An admin adds accounts, and hands out their tokens.
import error
import json { Json }
import sql { Row }
import server/auth
import server/db { Page, Tx }
import server/http { Created, Staff }
import server/row
import server/row_ids { Id }
import server/verbs { Verbs }
import ./access { Accounts, Role }
import ./plants
import ./wire { Name, Paging }

pub fn add_routes(edit router: http.Router<Text>) {
  router.read("GET /accounts", list_accounts)
  router.change("POST /accounts", add_account)

  // A token is never stored, so a retry can't be sent the same one. It gets a new one.
  router.change("POST /accounts/:id/token", replace_token, key: :ignored)
  router.change("DELETE /accounts/:id/token", revoke_token)
}

data NewAccount is Json { name: Name, role: Role, plant_id: Int? }
data Account is Json, Row { id: Id<Accounts>, name: Text, role: Role, plant_id: Int? }

fn list_accounts(admin: Staff<Text>, paging: Paging) -> Page<Account> {
  db.page<Account>(access.accounts_for(admin), "id", paging.page())
}

fn add_account(admin: Staff<Text>, edit tx: Tx, new: NewAccount) -> Created<Account> {
  error.check(
    new.role.works_at_a_plant() == (new.plant_id is not none),
    "crews and storekeepers need a plant_id, and other roles can't have one",
  )
  if new.plant_id is some(plant_id) { _ = plants.find(edit tx, plant_id) }

  Created(row.required(tx.execute_one<Account>("""
    insert into {access.accounts_for(admin)} (name, role, plant_id)
    values ({new.name}, {new.role}, {new.plant_id}) returning *
    """)))
}

// The account's last token stops working.
fn replace_token(admin: Staff<Text>, edit tx: Tx, id: Int) -> http.Response {
  require_stored_token(id)
  token = auth.new_token()
  tx.must_change(
    "update {access.accounts_for(admin)} set token_hash = {token.hash} where id = {id}"
  )
  http.json_with_token(201, "token", token)
}

// The account stays, since the records that it made name it.
fn revoke_token(admin: Staff<Text>, edit tx: Tx, id: Int) {
  require_stored_token(id)
  tx.must_change("update {access.accounts_for(admin)} set token_hash = null where id = {id}")
}

fn require_stored_token(id: Int) {
  if id == access.admin_id {
    fail error.conflict("to end that token, change ADMIN_TOKEN and restart", code: "is_setting")
  }
}
