// The routes for the headings that sales are reported under.
import json { Json }
import server/db { Page, Tx }
import server/verbs { Verbs }
import ./access { HeadOffice, Heading, User }
import ./fields { Code, Name, Paging }

pub fn add_routes(edit router: access.Router) {
  router.change("PUT /departments/:department", put_department)
  router.query("GET /departments", list_departments)
  router.change("PUT /regions/:region", put_region)
  router.query("GET /regions", list_regions)
}

data Named is Json { name: Name }

fn put_department(office: HeadOffice, edit tx: Tx, department: Code, body: Named) {
  tx.execute("""
    insert into {access.departments_to_edit(office)} (code, name) values ({department}, {body.name})
    on conflict (code) do update set name = excluded.name
    """)
}

fn list_departments(_: User, edit tx: Tx, paging: Paging) -> Page<Heading> {
  tx.page<Heading>(access.departments(), "code", paging.page())
}

fn put_region(office: HeadOffice, edit tx: Tx, region: Code, body: Named) {
  tx.execute("""
    insert into {access.regions_to_edit(office)} (code, name) values ({region}, {body.name})
    on conflict (code) do update set name = excluded.name
    """)
}

fn list_regions(_: User, edit tx: Tx, paging: Paging) -> Page<Heading> {
  tx.page<Heading>(access.regions(), "code", paging.page())
}
