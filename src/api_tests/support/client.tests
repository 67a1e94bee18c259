// Sends the API's requests, with a method for each POST. A test writes one out with `post` only if
// it's about the form of the request itself.
import json { Json }
import server/scenarios { Reply, TestClient, as_user }
import /src/main { admin_token }

pub data Client { http: TestClient }

pub fn with_token(name: Str, token: Str) -> Client {
  Client { http: as_user(name).with_header("authorization", "Bearer {token}") }
}

pub fn admin() -> Client { with_token("admin", admin_token) }

// Returns a client for a new account, which is named for its role unless it's given a name.
pub fn add_account(role: Str, name: Str? = none) -> Client {
  body = json.object().put("name", name else role).put("role", role).finish()
  id = admin().post("/accounts", body).int_at("id")
  with_token(name else role, admin().replace_token(id).text_at("token"))
}

pub fn Client.get(self, path: Str) -> Reply { @http.get(path) }

pub fn Client.post(self, path: Str, body: Str) -> Reply { @http.post(path, body) }

pub fn Client.replace_token(self, account_id: Int) -> Reply {
  @post("/accounts/{account_id}/token", "")
}

// ## Sequences and shots

pub fn Client.add_sequence(self, name: Str) -> Reply {
  @post("/sequences", json.object().put("name", name).finish())
}

pub fn Client.add_shot(self, body: Str, sequence_id: Int = 1) -> Reply {
  @post("/sequences/{sequence_id}/shots", body)
}
