// Who is calling, and which rows they may reach. Every statement takes its tables from here, so a
// handler can't forget the rule.

import json { Json }
import keys
import sql { Row }
import server/auth
import server/http { Staff }
import server/tables
import ./fields { Code, Name }

// ## Callers

// In order of rank, since the library knows a role by its number.
pub type Role = manager | head_office

pub type HeadOffice = Staff<Text>

const admin_id: Str = "1"

// The admin is head office, and their token is a setting.
pub fn sign_in(request: http.SignInRequest, admin_token: keys.Key) -> auth.SignIn<Text> {
  proof = auth.verify_key("ADMIN_TOKEN", request.bearer(), admin_token) catch e {
    return auth.key_unavailable(e)
  }

  auth.by_proof_lookup(proof, _ => :found(copy admin_id, Int(Role.head_office)))
}

// ## Tables that everyone reads, and head office keeps

// A region or a department.
pub data Heading is Json, Row { code: Code, name: Name }

pub type Departments {}

Departments is tables.Unowned {
  name = "department"
  Public = Heading
}

pub type Regions {}

Regions is tables.Unowned {
  name = "region"
  Public = Heading
}

pub fn departments() -> sql.Rows<Heading> { Departments.readable() }
pub fn regions() -> sql.Rows<Heading> { Regions.readable() }

pub fn regions_to_edit(office: HeadOffice) -> sql.Writable<Regions, sql.Everyone> {
  Regions.whole().for_staff(office)
}

pub fn departments_to_edit(office: HeadOffice) -> sql.Writable<Departments, sql.Everyone> {
  Departments.whole().for_staff(office)
}

// ## Tables whose rows are about one store

pub type Stores {}
Stores is tables.Shared { name = "store" }

pub fn stores_to_edit(_: HeadOffice) -> sql.Writable<Stores, sql.Everyone> { Stores.rows() }
