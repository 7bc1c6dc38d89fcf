// Who is calling, and what they may do.
import codec
import error
import keys { Key, Keys }
import settings
import server/auth
import server/http { SignedIn }
import server/verbs { NoDatabase }
import ./disk { Event, Place }
import ./state { admin_role, database, Role }

pub type Admin = http.Staff<Text>

pub fn read_admin_token() -> Key {
  token = Keys.get("ADMIN_TOKEN") else fail settings.invalid("ADMIN_TOKEN", "is required")
  if not keys.has_min_size(token, 16) {
    fail settings.invalid("ADMIN_TOKEN", "must have at least 16 bytes")
  }

  token
}

pub fn sign_in(admin_token: Key, request: http.SignInRequest) -> auth.SignIn<Text> {
  proof = auth.verify_key("ADMIN_TOKEN", request.bearer(), admin_token) catch e {
    return auth.key_unavailable(e)
  }

  if proof is not none { return auth.by_proof(proof, admin_role) }

  // The admin's id is "ADMIN_TOKEN", which no account's lower-case name can equal.
  auth.by_hash(request.bearer(), hash => {
    (name, _) =
      database.state().accounts.find(it => it.token_hash, codec.hex(hash)) else return :unknown
    :found(name, 0)
  })
}

// The admin has no role, and only sets the service up. An account's role never changes, so it's
// safe to read before a change begins.
fn role_of(caller: SignedIn<Text>) -> Role? { database.state().accounts.get(caller.id)?.role }

pub check Instrument { pub readonly caller: SignedIn<Text> }

pub Instrument is verbs.Caller<Text> {
  checks = ["instrument"]
  fn admit(take by: SignedIn<Text>, _given: (), edit _tx: NoDatabase) -> Instrument {
    if role_of(by) != :instrument { fail error.forbidden() }
    Instrument { caller: by }
  }
}

pub check Archive { pub readonly caller: SignedIn<Text> }

pub Archive is verbs.Caller<Text> {
  checks = ["archive"]
  fn admit(take by: SignedIn<Text>, _given: (), edit _tx: NoDatabase) -> Archive {
    if role_of(by) is not some(:archive(_)) { fail error.forbidden() }
    Archive { caller: by }
  }
}

pub check Operator { pub readonly caller: SignedIn<Text> }

pub Operator is verbs.Caller<Text> {
  checks = ["operator"]
  fn admit(take by: SignedIn<Text>, _given: (), edit _tx: NoDatabase) -> Operator {
    if role_of(by) != :operator { fail error.forbidden() }
    Operator { caller: by }
  }
}

pub check Technician { pub readonly caller: SignedIn<Text> }

pub Technician is verbs.Caller<Text> {
  checks = ["technician"]
  fn admit(take by: SignedIn<Text>, _given: (), edit _tx: NoDatabase) -> Technician {
    if role_of(by) != :technician { fail error.forbidden() }
    Technician { caller: by }
  }
}

// Someone who takes files off the mountain: a technician or an archive.
pub check Courier { pub readonly caller: SignedIn<Text>, pub readonly role: Role }

pub Courier is verbs.Caller<Text> {
  checks = ["technician or archive"]
  fn admit(take by: SignedIn<Text>, _given: (), edit _tx: NoDatabase) -> Courier {
    role = role_of(by) else fail error.forbidden()
    if role is not :technician | :archive(_) { fail error.forbidden() }
    Courier { caller: by, role }
  }
}

// Someone who may say that a disk is missing: a courier or the operator.
pub check Witness { pub readonly caller: SignedIn<Text>, pub readonly role: Role }

pub Witness is verbs.Caller<Text> {
  checks = ["technician, archive or operator"]
  fn admit(take by: SignedIn<Text>, _given: (), edit _tx: NoDatabase) -> Witness {
    role = role_of(by) else fail error.forbidden()
    if role is not :technician | :archive(_) | :operator { fail error.forbidden() }
    Witness { caller: by, role }
  }
}

// A technician may report on any disk, and an archive on one that's at its site or due there. An
// archive may also say that any disk has reached its site, and the operator that any is missing.
pub fn may_report(role: Role, event: Event, place: Place) -> Bool {
  match role {
    :technician => true
    :archive(site) => {
      if event is :arrival(stop) { return stop == :site(site) }
      place is :at(stop) | :bound_for(stop) and stop == :site(site)
    }
    :operator => event == :disappearance
    :instrument => false
  }
}

// A site reports its own losses. The operator may too, since a site that has burned down can't.
pub fn may_report_losses(caller: SignedIn<Text>, site: Str) -> Bool {
  role = role_of(caller)
  role == :operator or role == :archive(site)
}
