import server/scenarios { anonymous }
import ./campus { log_in, sign_up, with_server }

with scenarios

test "only an administrator opens a course" {
  with_server(() => {
    body = `{"title":"Calculus"}`
    expect anonymous().post("/courses", body).status() == 401
    expect sign_up("ann").post("/courses", body).status() == 403
    expect log_in("dean").post("/courses", body).text_at("title") == "Calculus"
  })
}
