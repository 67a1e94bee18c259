// Who is calling. Supervisors add accounts, and hand out their tokens.
import error
import json { Json }
import keys
import sql { Row }
import server/auth
import server/db { Page, Tx }
import server/http { Created, Staff }
import server/row
import server/tables
import server/verbs { Verbs }
import ./access { Role }
import ./names { Name }
import ./paging { Paging }

pub fn add_routes(edit router: http.Router<Text>) {
  router.query("GET /accounts", list_accounts)
  router.change("POST /accounts", add_account)

  // A token is never stored, so a retry can't be sent the same one. It gets a new one.
  router.change("POST /accounts/:id/token", replace_token, key: :ignored)
}

type Accounts {}

Accounts is tables.OfMember {
  name = "account"
  member_column = "id"
}

// The migration that creates the table adds this account.
const admin_id = 1

data TokenOwner is Row { id: Int, role: Role }

// The admin's token is a setting. Every other is stored, as its hash.
pub fn sign_in(request: http.SignInRequest, admin_token: keys.Key) -> auth.SignIn<Text> {
  proof = auth.verify_key("ADMIN_TOKEN", request.bearer(), admin_token) catch e {
    return auth.key_unavailable(e)
  }

  if proof is not none {
    return auth.by_proof_lookup(proof, _ => :found("{admin_id}", Int(Role.supervisor)))
  }

  auth.by_hash(request.bearer(), hash => {
    owner = Accounts.whole().find_by_token<TokenOwner>("token_hash", hash) else return :unknown
    :found("{owner.id}", Int(owner.role))
  })
}

data Named is Row { id: Int, name: Name }

// Every role may see who wrote a note, so this gives their names and nothing else.
pub fn author_names(edit tx: Tx, author_ids: [Int]) -> Map<Int, Name> {
  authors = Accounts.whole().any_owner_read<Named>("id = any({author_ids})")
  Map.of(tx.all<Named>("select * from {authors}"), author => (author.id, author.name))
}

data Account is Json, Row { id: Int, name: Name, role: Role }

fn list_accounts(staff: Staff<Text>, edit tx: Tx, wanted: Paging) -> Page<Account> {
  tx.page<Account>(Accounts.whole().for_staff(staff), "id", wanted.page())
}

data NewAccount is Json { name: Name, role: Role }
data Added is Json, Row { id: Int }

fn add_account(staff: Staff<Text>, edit tx: Tx, new: NewAccount) -> Created<Added> {
  Created(row.required(tx.execute_one<Added>("""
    insert into {Accounts.whole().for_staff(staff)} (name, role) values ({new.name}, {new.role})
    returning id
    """)))
}

// The account's last token stops working.
fn replace_token(staff: Staff<Text>, edit tx: Tx, id: Int) -> http.Response {
  if id == admin_id {
    fail error.conflict(
      "To replace the admin's token, change ADMIN_TOKEN.",
      code: "token_is_a_setting",
    )
  }

  token = auth.new_token()
  tx.must_change(
    "update {Accounts.whole().for_staff(staff)} set token_hash = {token.hash} where id = {id}"
  )
  http.json_with_token(201, "token", token)
}
