// The school's terms for makeups. An absence keeps those that stood when it was reported.
import server/db { Tx }
import server/http
import server/row
import server/verbs { Verbs }
import ./access { AnyUser, Teacher }
import ./rules/history { Terms }

pub fn add_routes(edit router: http.Router<Text>) {
  router.query("GET /terms", (_: AnyUser, edit tx: Tx) => current(edit tx))
  router.change("PUT /terms", set_terms)
}

pub fn current(edit tx: Tx) -> Terms {
  row.required(tx.one<Terms>("select * from {access.terms()}"))
}

fn set_terms(teacher: Teacher, edit tx: Tx, new: Terms) {
  tx.must_change("""
    update {access.terms_to_edit(teacher)}
    set notice_hours = {new.notice_hours}, makeup_days = {new.makeup_days}
    """)
}
