import server/scenarios { kill, start }
import ./campus { open_class, with_server }

with scenarios

test "logging out ends that token and no other, even after a restart" {
  with_server(() => {
    _ = open_class("ann")
    (ended, kept) = (campus.log_in("ann_student"), campus.log_in("ann_student"))
    expect ended.post("/logout", "").status() == 204
    expect ended.get("/courses").status() == 401 and kept.get("/courses").status() == 200

    kill()
    start([])
    expect ended.get("/courses").status() == 401 and kept.get("/courses").status() == 200
  })
}
