// Accounts, their tokens, and what each role may do.
import server/scenarios { anonymous }
import /src/main { with_server }
import ./support/client { add_account, admin }
import ./support/replies { refusal }
import ./support/setups { chase, readable_paths, with_shots }

with main

test "only a supervisor hands out tokens, and a new token ends the last one" {
  with_server(() => {
    editor = add_account("editor")
    expect editor.add_sequence("chase").status() == 201
    expect add_account("farm").add_sequence("feast").status() == 403
    expect editor.replace_token(2).status() == 403
    expect admin().replace_token(2).status() == 201
    expect editor.add_sequence("feast").status() == 401
  })
}

test "the admin's token is a setting, so a request to replace it is refused" {
  with_server(() => {
    supervisor = each(admin(), add_account("supervisor"))
    expect refusal(supervisor.replace_token(1)) == "409 token_is_a_setting"
  })
}

test "a supervisor pages through each account's id, name and role, and sees nothing else" {
  with_server(() => {
    _ = add_account("farm", name: "zoe")
    supervisor = add_account("supervisor", name: "ann")
    expect admin().replace_token(2).status() == 201  // This rewrites Zoe's row.

    first = supervisor.get("/accounts?limit=2")
    expect first.json_at("items")
      == `[{"id":1,"name":"admin","role":"supervisor"},{"id":2,"name":"zoe","role":"farm"}]`
    expect supervisor.get("/accounts?after={first.text_at("next")}").body
      == `{"items":[{"id":3,"name":"ann","role":"supervisor"}]}`

    _ = add_account("reviewer", name: "bob")
    whole = admin().get("/accounts")
    expect whole.int_at("items.size") == 4
    expect whole.json_at("items.3") == `{"id":4,"name":"bob","role":"reviewer"}`
  })
}

test "each role may use just its own routes" {
  with_shots([chase], () => {
    clients = ["reviewer", "farm", "editor", "supervisor"].map(role => (role, add_account(role)))
    for (path, allowed) in [
      ("/accounts", "supervisor"),
      ("/accounts/9/token", "supervisor"),
      ("/sequences", "editor supervisor"),
      ("/sequences/9/shots", "editor supervisor"),
      ("/shots/9/trim", "editor supervisor"),
      ("/shots/9/split", "editor supervisor"),
      ("/shots/9/join", "editor supervisor"),
      ("/shots/9/versions", "editor supervisor"),
      ("/shots/9/shows", "editor supervisor"),
      ("/shots/9/notes", "reviewer editor supervisor"),
      ("/renders", "farm supervisor"),
      ("/renders/9/finish", "farm supervisor"),
      ("/renders/9/cancel", "farm supervisor"),
      ("/renders/9/withdraw", "supervisor"),
    ] {
      expect anonymous().post(path, `{}`).status() == 401
      for (role, client) in clients {
        expect (client.post(path, `{}`).status() != 403) == allowed.contains(role)
      }
    }

    expect anonymous().get("/accounts").status() == 401
    for (role, client) in clients {
      expect client.get("/accounts").status() == if role == "supervisor" { 200 } else { 403 }
    }

    _ = admin().start()
    for path in readable_paths {
      expect anonymous().get(path).status() == 401
      for (_, client) in clients { expect client.get(path).status() == 200 }
    }
  })
}
