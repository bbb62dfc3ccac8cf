// The teacher adds families, and hands out their tokens.
import json { Json }
import sql { Row }
import server/auth
import server/db { Page, Tx }
import server/http { Created }
import server/row
import server/verbs { Verbs }
import ./access { Teacher }
import ./api { Added, Named, Paging }

pub fn add_routes(edit router: http.Router<Text>) {
  router.read("GET /families", list_families)
  router.change("POST /families", create_family)

  // The library keeps no reply that has a token, so a repeat gets 409 `already_done`.
  router.change("POST /families/:id/token", replace_token)
}

data Family is Json, Row { id: Int, name: Text }

fn list_families(teacher: Teacher, paging: Paging) -> Page<Family> {
  db.page<Family>(access.families(teacher), "id", paging.page())
}

fn create_family(teacher: Teacher, edit tx: Tx, new: Named) -> Created<Added> {
  Created(
    row.required(
      tx.execute_one<Added>(
        "insert into {access.families(teacher)} (name) values ({new.name}) returning id"
      )
    )
  )
}

// The family's last token stops working.
fn replace_token(teacher: Teacher, edit tx: Tx, id: Int) -> http.Response {
  token = auth.new_token()
  tx.must_change("update {access.families(teacher)} set token_hash = {token.hash} where id = {id}")
  http.json_with_token(201, "token", token)
}
