import tasks
import server/scenarios { Reply, anonymous }
import ./scenes { add_family, expect_conflict, teacher, with_server, with_token }

with scenarios

test "only the teacher hands out tokens, and a new token ends the last one" {
  with_server(() => {
    iyer = add_family("Iyer")
    expect teacher().get("/families").text_at("items.0.name") == "Iyer"
    expect anonymous().get("/families").status() == 401
    expect iyer.client.get("/families").status() == 403
    expect iyer.client.post("/families/{iyer.id}/token", "").status() == 403
    expect teacher().post("/families/{iyer.id}/token", "").status() == 201
    expect iyer.client.get("/families").status() == 401
  })
}

fn ask_for_token(family: Int, key: Str) -> Reply {
  teacher().with_header("idempotency-key", key).post("/families/{family}/token", "")
}

fn status_with(token: Str) -> Int { with_token("parent", token).get("/students").status() }

fn expect_already_done(reply: Reply, token: Str) {
  expect_conflict(reply, "already_done")
  expect not reply.contains(token) and not reply.contains(`"token"`)
}

test "a request for a token that's sent again with its key changes nothing" {
  with_server(() => {
    family = add_family("Iyer").id
    reply = ask_for_token(family, "k1")
    expect reply.status() == 201
    first = reply.text_at("token")
    expect_already_done(ask_for_token(family, "k1"), first)
    expect status_with(first) == 200

    second = ask_for_token(family, "k2").text_at("token")
    expect (status_with(first), status_with(second)) == (401, 200)
    expect_already_done(ask_for_token(family, "k1"), first)
    expect status_with(second) == 200
  })
}

test "of two that are sent at once with one key, the one that gets a token can use it" {
  with_server(() => {
    family = add_family("Iyer").id
    replies = simulate(
      only: [],
      () => tasks.all(() => ask_for_token(family, "k1"), () => ask_for_token(family, "k1")),
    )
    (made, repeat) = if replies.0.status() == 201 { replies } else { (replies.1, replies.0) }
    expect_already_done(repeat, made.text_at("token"))
    expect status_with(made.text_at("token")) == 200
  })
}
