import tasks
import server/rules
import server/saved_state
import server/scenarios { anonymous, as_user, kill, main_host, start }
import ./campus { log_in, open_class, sign_up, with_server }
import ./main

with scenarios

test "only an administrator opens a course, and names its lecturer" {
  with_server(() => {
    (dean, body) = (log_in("dean"), `{"title":"Calculus","lecturer":"ann"}`)
    expect dean.post("/courses", body).text_at("error") == "no_such_member"
    ann = sign_up("ann")
    expect anonymous().post("/courses", body).status() == 401
    expect ann.post("/courses", body).status() == 403
    expect dean.post("/courses", body).text_at("title") == "Calculus"
    expect ann.get("/courses").text_at("items.0.role") == "lecturer"
  })
}

test "only a lecturer enrols and removes people" {
  with_server(() => {
    (class, bo) = (open_class("ann"), sign_up("bo"))
    (path, body) = ("{class.path}/members", `{"name":"bo","role":"lecturer"}`)
    expect class.tutor.post(path, body).status() == 403
    expect class.student.get(path).status() == 403
    expect bo.post(path, body).status() == 404

    id = class.enrol("bo", "student").text_at("id")
    expect bo.get("/courses").text_at("items.0.role") == "student"
    first_page = class.lecturer.get("{path}?limit=3")
    expect class.lecturer.get("{path}?from={first_page.text_at("next")}").int_at("items.size") == 1
    expect class.lecturer.delete("{path}/{id}").status() == 204
    expect bo.get("/courses").int_at("items.size") == 0
  })
}

test "a course keeps a lecturer, even if two demote each other at once" {
  with_server(() => {
    class = open_class("ann")
    expect class.enrol("ann_lecturer", "tutor").text_at("error") == "own_role"
    expect class.enrol("ann_tutor", "lecturer").status() == 200
    demotions = [
      class.lecturer.new_request(
        "POST",
        "{class.path}/members",
        `{"name":"ann_tutor","role":"student"}`,
      ),
      class.tutor.new_request(
        "POST",
        "{class.path}/members",
        `{"name":"ann_lecturer","role":"student"}`,
      ),
    ]

    statuses = simulate(only: [], () => tasks.map_index(2, at => demotions[at].send().status()))
    expect statuses.sorted() == [200, 403]
  })
}

test "a lecturer can't remove themselves from their course" {
  with_server(() => {
    class = open_class("ann")
    id = anonymous()
      .post("/login", "name=ann_lecturer&password=ann_lecturer+password", :form)
      .text_at("id")
    refusal = class.lecturer.delete("{class.path}/members/{id}")
    expect refusal.status() == 409 and refusal.text_at("error") == "own_role"
    expect class.lecturer.get("/courses").text_at("items.0.role") == "lecturer"
  })
}

fn credentials(name: Str) -> Text {
  json.object().put("name", name).put("password", "a long password").finish()
}

test "a name with @ can't join" {
  with_server(() => {
    for name in ["sam@poly.example", "sam@poly", "@sam"] {
      refusal = anonymous().post("/join", credentials(name))
      expect refusal.status() == 400 and refusal.text_at("error") == "bad_name"
      expect refusal.text_at("message") == "choose a name without @"
      expect anonymous().post("/login", credentials(name)).status() == 401
    }

    expect anonymous().post("/join", credentials("sam.lee")).status() == 200
    expect open_class("ann").enrol("sam.lee", "student").status() == 200
  })
}

// With the server stopped, this adds an account as an earlier build's sign-up did.
fn save_account(name: Str) {
  with saved_state.Store = database.open_in("data") {
    password = members.hash_password("a long password", database)
    database.change(rules.no_caller(), (_, tx) => {
      _ = members.add_account(edit tx, name, password, database)
    })

    database.close()
  }
}

test "an address that joined earlier still logs in, and staff are told why it can't be enrolled" {
  with_server(() => {
    class = open_class("ann")
    kill()
    main_host().run_function(() => save_account("kim@poly.example"))
    start([])
    expect anonymous().post("/login", credentials("kim@poly.example")).status() == 200
    expect anonymous().post("/join", credentials("kim@poly.example")).status() == 400

    for refusal in [
      class.enrol("kim@poly.example", "student"),
      log_in("dean").post("/courses", `{"title":"Calculus","lecturer":"kim@poly.example"}`),
    ] {
      expect refusal.status() == 409 and refusal.text_at("error") == "no_such_member"
      expect refusal.text_at("message").contains("sign up under a name without @")
    }

    expect class.enrol("kim", "student").text_at("message") == "nobody has that name"
  })
}

test "the administrator's name may be an address" {
  admin: List<Text> = ["ADMIN_NAME=dean@poly.example", "ADMIN_PASSWORD=a long password"]
  scenarios.run(main.main, settings: admin, () => {
    dean = as_user("dean").with_login(anonymous().post("/login", credentials("dean@poly.example")))
    body = `{"title":"Calculus","lecturer":"dean@poly.example"}`
    expect dean.post("/courses", body).status() == 201
    expect dean.get("/courses").text_at("items.0.role") == "lecturer"
  })
}

// Names are made of these.
table Piece | typed: Str {
  word      | "sam"
  capitals  | "LEE"
  accented  | "Zoë"
  dotted_i  | "İ"
  at        | "@"
  wide_at   | "＠"
  domain    | "@poly.example"
  dot       | "."
  plus      | "+"
  colon     | ":"
  slash     | "/"
  space     | " "
  encoded   | "%40"
}

test "whoever can sign up can be enrolled under that name" (names: [[Piece?; 3]; 8]) {
  with_server(() => {
    class = open_class("ann")
    for pieces in names {
      name = pieces.filter_map(piece => piece?.typed).join("")
      joined = anonymous().post("/join", credentials(name))
      enrolled = class.enrol(name, "student")
      if joined.status() == 200 {
        expect enrolled.status() == 200 and enrolled.text_at("id") == joined.text_at("id")
      } else if joined.text_at("error") != "taken" {
        expect joined.status() == 400 and enrolled.text_at("error") == "no_such_member"
      }
    }
  })
}
