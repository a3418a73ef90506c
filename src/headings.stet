// The routes for the headings that sales are reported under.
import json { Json }
import server/db { Tx }
import server/http
import server/verbs { Verbs }
import ./access { HeadOffice }
import ./code { Code, Name }

pub fn add_routes(edit router: http.Router<Text>) {
  router.change("PUT /departments/:department", put_department)
}

data Named is Json { name: Name }

fn put_department(office: HeadOffice, edit tx: Tx, department: Code, body: Named) {
  tx.execute("""
    insert into {access.departments_to_edit(office)} (code, name) values ({department}, {body.name})
    on conflict (code) do update set name = excluded.name
    """)
}
