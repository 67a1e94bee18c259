// No POST takes a query parameter.
import server/scenarios { anonymous }
import server/test_db
import /src/main { with_server }
import ./support/client { admin, shot }
import ./support/replies { withdrawn, work }
import ./support/setups { background, chase, renamed, with_shots }

with main

test "a range or a limit that's put in a POST's query is refused, and a GET still takes one" {
  with_shots([background, renamed(background, "020")], () => {
    _ = admin().start_and_finish()
    _ = admin().split(shot(2), at: 51, "025")

    expect admin().post("/renders/1/withdraw?frames=1-2", `{}`).status() == 400
    expect withdrawn(admin().get("/renders/1")).is_empty()
    expect admin().post("/renders?max_frames=5", `{}`).status() == 400
    expect work("/jobs") == ["020 bg 1-50 queued", "025 bg 1-50 queued"]
    shows = `{"revision":1,"layer":"bg","shows":[]}`
    expect admin().post("/shots/1/shows?frames=1-2", shows).status() == 400
    expect admin().get("/shots/1").int_at("revision") == 1

    expect work("/jobs?limit=1") == ["020 bg 1-50 queued"]
    next = admin().get("/jobs?limit=1").text_at("next")
    expect work("/jobs?after={next}&unknown=1") == ["025 bg 1-50 queued"]
  })
}

// Each is a route, its :id and a body. Sent in order to an empty database, they all succeed.
const every_post: List<(Str, Int, Str)> = [
  ("/accounts", 0, `{"name":"ann","role":"farm"}`),
  ("/accounts/:id/token", 2, ""),
  ("/sequences", 0, `{"name":"forest"}`),
  ("/sequences/:id/shots", 1, chase),
  ("/shots/:id/notes", 1, `{"revision":1,"frames":{"first":45,"last":55},"text":"Too dark."}`),
  ("/shots/:id/split", 1, `{"revision":1,"at":51,"name":"015"}`),
  ("/shots/:id/join", 1, `{"revision":2,"next":{"id":2,"revision":1}}`),
  ("/shots/:id/trim", 1, `{"revision":3,"keep":{"first":1,"last":90}}`),
  ("/shots/:id/versions", 1, `{"revision":4,"versions":{"characters":{"fox":4}}}`),
  ("/shots/:id/shows", 1, `{"revision":5,"layer":"dust","shows":[]}`),
  ("/renders", 0, `{}`),
  ("/renders/:id/cancel", 1, ""),
  ("/renders/:id/finish", 1, `{"output":"r1"}`),
  ("/renders/:id/withdraw", 1, `{}`),
]

test "every POST gets 400 for any query parameter, and changes no row" {
  with_server(() => {
    // A new route has to be added to the list.
    served = scenarios.served_routes().filter(route => route.0 == "POST").map(route => route.1)
    expect served.sorted().join(" ") == every_post.map(post => post.0).sorted().join(" ")

    no_query = each("", "?")
    for at, (route, id, body) in every_post {
      path = route.replace(":id", "{id}")
      caller = admin().with_key("post-{at}")
      before = test_db.read_rows()
      for query in ["frames=1-2", "limit=1", "id={id}", "a", "a=", "=1", "&a=1&a=2", "%ff", "?"] {
        expect caller.post("{path}?{query}", body).status() == 400
      }

      expect anonymous().post("{path}?a=1", body).status() == 401
      expect test_db.read_rows() == before

      // The query was all that was wrong, and the key hasn't been used up.
      expect caller.post("{path}{no_query}", body).status() is 200 | 201
      expect test_db.read_rows() != before
    }
  })
}
