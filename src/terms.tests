import server/scenarios
import ./scenes { add_family, add_school, teacher, with_server }

with scenarios

test "a new school asks for a day's notice, and gives 30 days" {
  with_server(() => {
    expect add_family("Iyer").client.get("/terms").body == `{"notice_hours":24,"makeup_days":30}`
    expect teacher().put("/terms", `{"notice_hours":24,"makeup_days":0}`).status() == 400
  })
}

test "new terms only apply to later reports" {
  with_server(() => {
    school = add_school()
    meera = school.enroll("Meera")
    _ = school.miss(meera, 2)
    expect teacher().put("/terms", `{"notice_hours":240,"makeup_days":5}`).status() == 204
    _ = (school.miss(meera, 9), school.miss(meera, 16))
    expect meera.expiries() == ["2027-03-12", "2027-03-21"]
  })
}
