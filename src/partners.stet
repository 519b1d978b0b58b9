// The institutions that fund the telescope.
import json { Json }
import sql { Row }
import server/db { Page, Tx }
import server/http
import server/owned
import server/verbs { Verbs }
import ./access { Bearer, Director, User }
import ./names { Code, Name }

pub fn add_routes(edit router: http.Router<Bearer>) {
  router.query("GET /partners", list_partners)
  router.change("PUT /partners/:id", put_partner)
}

data Partner is Json, Row { id: Code, name: Name }

fn list_partners(user: User, edit tx: Tx, paging: owned.Wanted<100>) -> Page<Partner> {
  tx.page<Partner>(access.partners(user), "id", paging.page())
}

data Details is Json { name: Name }

// Adds the partner, or renames it.
fn put_partner(director: Director, edit tx: Tx, id: Code, details: Details) {
  tx.execute("""
    insert into {access.editable_partners(director)} (id, name) values ({id}, {details.name})
    on conflict (id) do update set name = excluded.name
    """)
}
