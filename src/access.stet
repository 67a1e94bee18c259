// What each role may do. Everyone works on the same production, so every role may read all of it.
// Only the list of accounts is kept for supervisors.
import error
import json { Json }
import sql { Row }
import server/http { SignedIn }
import server/verbs

// The library knows a role by its position, and main has it treat the last as staff.
pub type Role = reviewer | farm | editor | supervisor
pub Role is Json
pub Role is Row

// A caller who may add sequences and shots, and recut them.
pub check Editor {}

const editing_roles: List<Role> = [:editor, :supervisor]

pub Editor is verbs.Caller<Text> {
  checks = refused_roles(editing_roles)

  fn admit(take by: SignedIn<Text>, _given: (), edit _tx: verbs.NoDatabase) -> Editor {
    check_role(by, editing_roles)
    Editor {}
  }
}

// A caller who may start, finish and cancel renders.
pub check Farm {}

const rendering_roles: List<Role> = [:farm, :supervisor]

pub Farm is verbs.Caller<Text> {
  checks = refused_roles(rendering_roles)

  fn admit(take by: SignedIn<Text>, _given: (), edit _tx: verbs.NoDatabase) -> Farm {
    check_role(by, rendering_roles)
    Farm {}
  }
}

// A caller who may write notes.
pub check Reviewer { pub account_id: Int }

const reviewing_roles: List<Role> = [:reviewer, :editor, :supervisor]

pub Reviewer is verbs.Caller<Text> {
  checks = refused_roles(reviewing_roles)

  fn admit(take by: SignedIn<Text>, _given: (), edit _tx: verbs.NoDatabase) -> Reviewer {
    check_role(by, reviewing_roles)
    Reviewer {
      account_id: by.id.to_int() else panic("sign_in names a caller by their account's id"),
    }
  }
}

fn check_role(caller: SignedIn<Text>, allowed: [Role]) {
  if not allowed.any(role => Int(role) == caller.role) { fail error.forbidden() }
}

fn refused_roles(allowed: [Role]) -> List<Str> {
  Role.all.filter(role => not allowed.has(role)).map(role => role.name)
}
