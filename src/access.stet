// What each role may do. Everyone works on the same production, so every role may read all of it.
// Only the list of accounts is kept for supervisors.
import error
import json { Json }
import sql { Row }
import server/http { SignedIn }
import server/verbs

// The library knows a role by its position, and main has it treat the last as staff.
pub type Role = reviewer | farm | editor | supervisor
pub Role is Json
pub Role is Row

// A caller who may add sequences and shots, and change shots.
pub type Editor = Allowed<Editing>

pub type Editing {}
pub Editing is Duty { roles = [:editor, :supervisor] }

// A caller who may start, finish and cancel renders.
pub type Farm = Allowed<Rendering>

pub type Rendering {}
pub Rendering is Duty { roles = [:farm, :supervisor] }

// A caller who may write notes.
pub type Reviewer = Allowed<Reviewing>

pub type Reviewing {}
pub Reviewing is Duty { roles = [:reviewer, :editor, :supervisor] }

// A kind of work, and the roles that may do it.
pub trait Duty { const roles: List<Role> }

// A caller who has one of the duty's roles. A handler that takes one refuses the rest with 403.
pub check Allowed<D: Duty> { pub account_id: Int }

pub Allowed<D: Duty> is verbs.Caller<Text> {
  checks = refused_roles(D.roles)

  fn admit(take by: SignedIn<Text>, _given: (), edit _tx: verbs.NoDatabase) -> Allowed<D> {
    if not D.roles.any(role => Int(role) == by.role) { fail error.forbidden() }
    Allowed {
      account_id: by.id.to_int() else panic("sign_in names a caller by their account's id"),
    }
  }
}

fn refused_roles(allowed: [Role]) -> List<Str> {
  Role.all.filter(role => not allowed.has(role)).map(role => role.name)
}
