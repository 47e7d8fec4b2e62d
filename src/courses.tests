import tasks
import server/scenarios { anonymous }
import ./campus { log_in, open_class, sign_up, with_server }

with scenarios

test "only an administrator opens a course, and names its lecturer" {
  with_server(() => {
    (dean, body) = (log_in("dean"), `{"title":"Calculus","lecturer":"ann"}`)
    expect dean.post("/courses", body).text_at("error") == "no_such_member"
    ann = sign_up("ann")
    expect anonymous().post("/courses", body).status() == 401
    expect ann.post("/courses", body).status() == 403
    expect dean.post("/courses", body).text_at("title") == "Calculus"
    expect ann.get("/courses").text_at("items.0.role") == "lecturer"
  })
}

test "only a lecturer enrols and removes people" {
  with_server(() => {
    (class, bo) = (open_class("ann"), sign_up("bo"))
    (path, body) = ("{class.path}/members", `{"name":"bo","role":"lecturer"}`)
    expect class.tutor.post(path, body).status() == 403
    expect class.student.get(path).status() == 403
    expect bo.post(path, body).status() == 404

    id = class.enrol("bo", "student").text_at("id")
    expect bo.get("/courses").text_at("items.0.role") == "student"
    first_page = class.lecturer.get("{path}?limit=3")
    expect class.lecturer.get("{path}?from={first_page.text_at("next")}").int_at("items.size") == 1
    expect class.lecturer.delete("{path}/{id}").status() == 204
    expect bo.get("/courses").int_at("items.size") == 0
  })
}

test "a course keeps a lecturer, even if two demote each other at once" {
  with_server(() => {
    class = open_class("ann")
    expect class.enrol("ann_lecturer", "tutor").text_at("error") == "own_role"
    expect class.enrol("ann_tutor", "lecturer").status() == 200
    demotions = [
      class.lecturer.new_request(
        "POST",
        "{class.path}/members",
        `{"name":"ann_tutor","role":"student"}`,
      ),
      class.tutor.new_request(
        "POST",
        "{class.path}/members",
        `{"name":"ann_lecturer","role":"student"}`,
      ),
    ]

    statuses = simulate(only: [], () => tasks.map_index(2, at => demotions[at].send().status()))
    expect statuses.sorted() == [200, 403]
  })
}

test "a lecturer can't remove themselves from their course" {
  with_server(() => {
    class = open_class("ann")
    id = anonymous()
      .post("/login", "name=ann_lecturer&password=ann_lecturer+password", :form)
      .text_at("id")
    refusal = class.lecturer.delete("{class.path}/members/{id}")
    expect refusal.status() == 409 and refusal.text_at("error") == "own_role"
    expect class.lecturer.get("/courses").text_at("items.0.role") == "lecturer"
  })
}
