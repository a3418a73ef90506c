// Head office adds and removes accounts, and hands out their tokens.
import error
import json { Json }
import sql { Row }
import server/auth
import server/db { Page, Tx }
import server/http { Created }
import server/row
import server/verbs { Verbs }
import ./access { HeadOffice, Role }
import ./fields { Code, Name, Paging }
import ./locks

pub fn add_routes(edit router: access.Router) {
  router.change("POST /accounts", add_account)
  router.query("GET /accounts", list_accounts)
  router.change("DELETE /accounts/:id", remove_account)

  // A token is never stored, so a retry can't be sent the same one. It gets a new one.
  router.change("POST /accounts/:id/token", replace_token, key: :ignored)
}

data NewAccount is Json { name: Name, role: Role, store: Code? }
data Added is Json, Row { id: Int }

fn add_account(office: HeadOffice, edit tx: Tx, new: NewAccount) -> Created<Added> {
  match new.role {
    :head_office => error.check(new.store is none, "only a manager has a store")
    :manager => {
      known = tx.one<Code>("select code from {access.stores(office.user)} where code = {new.store}")
      _ = error.check_field("store", known, "has to be a known store")
    }
  }

  locks.take_turn_to_add(edit tx, :accounts)
  Created(row.required(tx.execute_one<Added>("""
    insert into {access.accounts(office)} (name, role, store)
    values ({new.name}, {new.role}, {new.store}) returning id
    """)))
}

data Account is Json, Row { id: Int, name: Name, role: Role, store: Code? }

fn list_accounts(office: HeadOffice, edit tx: Tx, paging: Paging) -> Page<Account> {
  tx.page<Account>(access.accounts(office), "id", paging.page())
}

fn remove_account(office: HeadOffice, edit tx: Tx, id: Int) {
  refuse_for_admin(id)
  tx.must_change("delete from {access.accounts(office)} where id = {id}")
}

// The account's last token stops working.
fn replace_token(office: HeadOffice, edit tx: Tx, id: Int) -> http.Response {
  refuse_for_admin(id)
  token = auth.new_token()
  tx.must_change("update {access.accounts(office)} set token_hash = {token.hash} where id = {id}")
  http.json_with_token(201, "token", token)
}

// Whoever runs the server always has a way in, and changing ADMIN_TOKEN takes this account from
// everyone else who has had it. Any accounts that they added are left.
fn refuse_for_admin(id: Int) {
  if id == access.admin_id {
    fail error.conflict("the admin's account can't be changed", code: "is_admin")
  }
}
