// Accounts, their tokens, and what each role may do.
import /src/main { with_server }
import ./support/client { add_account, admin }
import ./support/replies { refusal }

with main

test "only a supervisor hands out tokens, and a new token ends the last one" {
  with_server(() => {
    editor = add_account("editor")
    expect editor.add_sequence("chase").status() == 201
    expect add_account("farm").add_sequence("feast").status() == 403
    expect editor.replace_token(2).status() == 403
    expect admin().replace_token(2).status() == 201
    expect editor.add_sequence("feast").status() == 401
  })
}

test "the admin's token is a setting, so a request to replace it is refused" {
  with_server(() => {
    supervisor = each(admin(), add_account("supervisor"))
    expect refusal(supervisor.replace_token(1)) == "409 token_is_a_setting"
  })
}

test "a supervisor pages through each account's id, name and role, and sees nothing else" {
  with_server(() => {
    _ = add_account("farm", name: "zoe")
    supervisor = add_account("supervisor", name: "ann")
    expect admin().replace_token(2).status() == 201  // This rewrites Zoe's row.

    first = supervisor.get("/accounts?limit=2")
    expect first.json_at("items")
      == `[{"id":1,"name":"admin","role":"supervisor"},{"id":2,"name":"zoe","role":"farm"}]`
    expect supervisor.get("/accounts?after={first.text_at("next")}").body
      == `{"items":[{"id":3,"name":"ann","role":"supervisor"}]}`

    _ = add_account("reviewer", name: "bob")
    whole = admin().get("/accounts")
    expect whole.int_at("items.size") == 4
    expect whole.json_at("items.3") == `{"id":4,"name":"bob","role":"reviewer"}`
  })
}
