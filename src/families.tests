import server/scenarios { anonymous }
import ./scenes { add_family, teacher, with_server }

with scenarios

test "only the teacher hands out tokens, and a new token ends the last one" {
  with_server(() => {
    iyer = add_family("Iyer")
    expect teacher().get("/families").text_at("items.0.name") == "Iyer"
    expect anonymous().get("/families").status() == 401
    expect iyer.client.get("/families").status() == 403
    expect iyer.client.post("/families/{iyer.id}/token", "").status() == 403
    expect teacher().post("/families/{iyer.id}/token", "").status() == 201
    expect iyer.client.get("/families").status() == 401
  })
}
