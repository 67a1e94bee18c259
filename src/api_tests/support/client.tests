// Sends the API's requests, with a method for each POST. A test writes one out with `post` only if
// it's about the form of the request itself.
import json { Json }
import server/scenarios { Reply, TestClient, as_user }
import /src/main { admin_token }

pub data Client { http: TestClient }

pub fn with_token(name: Str, token: Str) -> Client {
  Client { http: as_user(name).with_header("authorization", "Bearer {token}") }
}

pub fn admin() -> Client { with_token("admin", admin_token) }

// Returns a client for a new account, which is named for its role unless it's given a name.
pub fn add_account(role: Str, name: Str? = none) -> Client {
  body = json.object().put("name", name else role).put("role", role).finish()
  id = admin().post("/accounts", body).int_at("id")
  with_token(name else role, admin().replace_token(id).text_at("token"))
}

pub fn Client.with_key(self, idempotency_key: Str) -> Client {
  Client { http: @http.with_header("idempotency-key", idempotency_key) }
}

pub fn Client.get(self, path: Str) -> Reply { @http.get(path) }

pub fn Client.post(self, path: Str, body: Str) -> Reply { @http.post(path, body) }

pub fn Client.replace_token(self, account_id: Int) -> Reply {
  @post("/accounts/{account_id}/token", "")
}

// ## Sequences and shots

pub fn Client.add_sequence(self, name: Str) -> Reply {
  @post("/sequences", json.object().put("name", name).finish())
}

pub fn Client.add_shot(self, body: Str, sequence_id: Int = 1) -> Reply {
  @post("/sequences/{sequence_id}/shots", body)
}

// ## Recuts and character lists

// A shot as a request names it.
pub data ShotAt { id: Int, revision: Int }

pub fn shot(id: Int, revision: Int = 1) -> ShotAt { ShotAt { id, revision } }

// These may be any numbers, so that a test can send a bad range.
data Range { first: Int, last: Int }

fn range(ends: (Int, Int)) -> Range { Range { first: ends.0, last: ends.1 } }

pub data Camera { name: Text, version: Int }
pub data Versions { camera: Camera? = none, characters: Map<Text, Int>? = none }

pub fn camera(name: Str, version: Int) -> Versions { Versions { camera: Camera { name, version } } }

pub fn character(name: Text, version: Int) -> Versions {
  Versions { characters: Map.of_pairs([(name, version)]) }
}

data Trim is Json { revision: Int, keep: Range }

pub fn Client.trim(self, target: ShotAt, keep: (Int, Int)) -> Reply {
  body = Trim { revision: target.revision, keep: range(keep) }
  @post("/shots/{target.id}/trim", json.encode(body))
}

data Split is Json { revision: Int, at: Int, name: Text, versions: Versions? }

pub fn Client.split(self, target: ShotAt, at: Int, name: Str, versions: Versions? = none) -> Reply {
  body = Split { revision: target.revision, at, name, versions }
  @post("/shots/{target.id}/split", json.encode(body))
}

data Join is Json { revision: Int, next: ShotAt, versions: Versions? }

pub fn Client.join(self, target: ShotAt, next: ShotAt, versions: Versions? = none) -> Reply {
  body = Join { revision: target.revision, next, versions }
  @post("/shots/{target.id}/join", json.encode(body))
}

data NewVersions is Json { revision: Int, versions: Versions }

pub fn Client.set_versions(self, target: ShotAt, versions: Versions) -> Reply {
  body = NewVersions { revision: target.revision, versions }
  @post("/shots/{target.id}/versions", json.encode(body))
}

data NewShows is Json { revision: Int, layer: Text, shows: List<Text>?, frames: Range? }

pub fn Client.set_shows(
  self,
  target: ShotAt,
  layer: Str,
  shows: List<Text>?,
  frames: (Int, Int)? = none,
) -> Reply {
  body = NewShows { revision: target.revision, layer, shows, frames: frames.map(range) }
  @post("/shots/{target.id}/shows", json.encode(body))
}

// ## Renders

data Wanted is Json { shot_id: Int?, layer: Text?, max_frames: Int? }

pub fn Client.start(
  self,
  shot_id: Int? = none,
  layer: Text? = none,
  max_frames: Int? = none,
) -> Reply {
  @post("/renders", json.encode(Wanted { shot_id, layer, max_frames }))
}

// Unless it's given another, render 1's output is "r1.####.exr".
pub fn Client.finish(self, id: Int, output: Text? = none) -> Reply {
  body = json.object().put("output", output else "r{id}.####.exr").finish()
  @post("/renders/{id}/finish", body)
}

pub fn Client.start_and_finish(self, shot_id: Int? = none, layer: Text? = none) -> Reply {
  @finish(@start(shot_id, layer).int_at("id"))
}

pub fn Client.cancel(self, id: Int) -> Reply { @post("/renders/{id}/cancel", "") }

data Withdrawal is Json { frames: Range? }

pub fn Client.withdraw(self, id: Int, frames: (Int, Int)? = none) -> Reply {
  @post("/renders/{id}/withdraw", json.encode(Withdrawal { frames: frames.map(range) }))
}

// ## Notes

data NewNote is Json { revision: Int, frames: Range, text: Text }

pub fn Client.add_note(self, target: ShotAt, frames: (Int, Int), text: Str = "Too dark.") -> Reply {
  body = NewNote { revision: target.revision, frames: range(frames), text }
  @post("/shots/{target.id}/notes", json.encode(body))
}
