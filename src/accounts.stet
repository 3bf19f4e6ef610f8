// Coordinators add the accounts of engineers and other coordinators, and hand out their tokens.
import error
import json { Json }
import sql { Row }
import server/auth
import server/db { Page, Tx }
import server/http { Created, SignedIn }
import server/row
import server/row_ids { Id }
import server/verbs { Verbs }
import ./access { Accounts, ActingCoordinator, Coordinator, Login, Role }
import ./inputs { Name, Paging }

pub fn add_routes(edit router: http.Router<Login>) {
  router.read("GET /me", show_own_account)
  router.read("GET /accounts", list_accounts)
  router.change("POST /accounts", add_account)

  // A token is never stored, so a retry can't be sent the same one. It gets a new one.
  router.change("POST /accounts/:id/token", replace_token, key: :ignored)
  router.change("DELETE /accounts/:id/token", revoke_token)
}

pub data Account is Json, Row { id: Id<Accounts>, name: Text, role: Role }

fn show_own_account(user: SignedIn<Login>) -> Account {
  row.required(db.one<Account>("select id, name, role from {access.own_account(user)}"))
}

fn list_accounts(coordinator: Coordinator, paging: Paging) -> Page<Account> {
  db.page<Account>(access.all_accounts(coordinator), "id", paging.page())
}

data NewAccount is Json { name: Name, role: Role }

fn add_account(acting: ActingCoordinator, edit tx: Tx, new: NewAccount) -> Created<Account> {
  accounts = access.all_accounts(acting.coordinator)
  Created(row.required(tx.execute_one<Account>("""
    insert into {accounts} (name, role) values ({new.name}, {new.role}) returning id, name, role
    """)))
}

// The admin signs in by a setting, which no request can end.
fn check_token_is_stored(id: Int) {
  if id == access.admin_id {
    fail error.conflict("the admin's token is the setting ADMIN_TOKEN", code: "token_is_a_setting")
  }
}

// The account's last token stops working.
fn replace_token(acting: ActingCoordinator, edit tx: Tx, id: Int) -> http.Response {
  check_token_is_stored(id)
  token = auth.new_token()
  accounts = access.all_accounts(acting.coordinator)
  tx.must_change("update {accounts} set token_hash = {token.hash} where id = {id}")
  http.json_with_token(201, "token", token)
}

fn revoke_token(acting: ActingCoordinator, edit tx: Tx, id: Int) {
  check_token_is_stored(id)
  accounts = access.all_accounts(acting.coordinator)
  tx.must_change("update {accounts} set token_hash = null where id = {id}")
}
