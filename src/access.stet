// Who is calling, and what they may do.

import keys
import server/auth
import server/http

// The library knows a role by its position, and takes the last for staff.
pub type Role = reviewer | farm | editor | supervisor

const admin_id: Str = "1"

pub fn sign_in(request: http.SignInRequest, admin_token: keys.Key) -> auth.SignIn<Text> {
  proof = auth.verify_key("ADMIN_TOKEN", request.bearer(), admin_token) catch e {
    return auth.key_unavailable(e)
  }

  auth.by_proof_lookup(proof, _ => :found(copy admin_id, Int(Role.supervisor)))
}
