import json
import server/rules
import server/saved_state
import server/scenarios { anonymous, as_user, kill, main_host, start }
import ./campus { open_class, with_server }
import ./main

with scenarios

test "logging out ends that token and no other, even after a restart" {
  with_server(() => {
    _ = open_class("ann")
    (ended, kept) = (campus.log_in("ann_student"), campus.log_in("ann_student"))
    expect ended.post("/logout", "").status() == 204
    expect ended.get("/courses").status() == 401 and kept.get("/courses").status() == 200

    kill()
    start([])
    expect ended.get("/courses").status() == 401 and kept.get("/courses").status() == 200
  })
}

fn credentials(name: Str) -> Text {
  json.object().put("name", name).put("password", "a long password").finish()
}

test "a name with @ can't join" {
  with_server(() => {
    for name in ["sam@poly.example", "sam@poly", "@sam"] {
      refusal = anonymous().post("/join", credentials(name))
      expect refusal.status() == 400 and refusal.text_at("error") == "bad_name"
      expect refusal.text_at("message") == "choose a name without @"
      expect anonymous().post("/login", credentials(name)).status() == 401
    }

    expect anonymous().post("/join", credentials("sam.lee")).status() == 200
    expect open_class("ann").enrol("sam.lee", "student").status() == 200
  })
}

// With the server stopped, this adds an account as an earlier build's sign-up did.
fn save_account(name: Str) {
  with saved_state.Store = database.open_in("data") {
    password = members.hash_password("a long password", database)
    database.change(rules.no_caller(), (_, tx) => {
      _ = members.add_account(edit tx, name, password, database)
    })

    database.close()
  }
}

test "an address that joined earlier still logs in, and staff are told why it can't be enrolled" {
  with_server(() => {
    class = open_class("ann")
    kill()
    main_host().run_function(() => save_account("kim@poly.example"))
    start([])
    expect anonymous().post("/login", credentials("kim@poly.example")).status() == 200
    expect anonymous().post("/join", credentials("kim@poly.example")).status() == 400

    for refusal in [
      class.enrol("kim@poly.example", "student"),
      campus.log_in("dean").post("/courses", `{"title":"Calculus","lecturer":"kim@poly.example"}`),
    ] {
      expect refusal.status() == 409 and refusal.text_at("error") == "no_such_member"
      expect refusal.text_at("message").contains("sign up under a name without @")
    }

    expect class.enrol("kim", "student").text_at("message") == "nobody has that name"
  })
}

test "the administrator's name may be an address" {
  admin: List<Text> = ["ADMIN_NAME=dean@poly.example", "ADMIN_PASSWORD=a long password"]
  scenarios.run(main.main, settings: admin, () => {
    dean = as_user("dean").with_login(anonymous().post("/login", credentials("dean@poly.example")))
    body = `{"title":"Calculus","lecturer":"dean@poly.example"}`
    expect dean.post("/courses", body).status() == 201
    expect dean.get("/courses").text_at("items.0.role") == "lecturer"
  })
}

// Names are made of these.
table Piece | typed: Str {
  word      | "sam"
  capitals  | "LEE"
  accented  | "Zoë"
  dotted_i  | "İ"
  at        | "@"
  wide_at   | "＠"
  domain    | "@poly.example"
  dot       | "."
  plus      | "+"
  colon     | ":"
  slash     | "/"
  space     | " "
  encoded   | "%40"
}

test "whoever can sign up can be enrolled under that name" (names: [[Piece?; 3]; 8]) {
  with_server(() => {
    class = open_class("ann")
    for pieces in names {
      name = pieces.filter_map(piece => piece?.typed).join("")
      joined = anonymous().post("/join", credentials(name))
      enrolled = class.enrol(name, "student")
      if joined.status() == 200 {
        expect enrolled.status() == 200 and enrolled.text_at("id") == joined.text_at("id")
      } else if joined.text_at("error") != "taken" {
        expect joined.status() == 400 and enrolled.text_at("error") == "no_such_member"
      }
    }
  })
}
