// Who is calling, and which tables they may change. Everyone who is signed in works for the one
// museum, and may read all of its records. A statement takes each table from one of these
// functions, so a handler can't write to one without the caller that it asks for.

import error
import json { Json }
import keys
import sql { Row }
import server/auth
import server/db { Tx }
import server/http { SignedIn, Staff }
import server/row_ids { Id }
import server/tables
import server/verbs

// ## Callers
// The library knows a role by its number, and takes the last for its `Staff`. Otherwise they have
// no rank: an admin manages the accounts, and can't stand in for a curator or a conservator.
pub type Role = curator | conservator | admin
pub Role is Json
pub Role is Row

// The first migration adds this account.
pub const first_admin_id = 1

// Who sent a request, and with which token. The first admin's token is a setting, and has no hash
// here. Every other is stored, as its hash.
pub type User { account_id: Int, token_hash: [u8; 32]? }

fn User.name(self) -> Text { "{@account_id}" }

data TokenOwner is Row { id: Int, role: Role }

pub fn sign_in(request: http.SignInRequest, admin_token: keys.Key) -> auth.SignIn<User> {
  proof = auth.verify_key("ADMIN_TOKEN", request.bearer(), admin_token) catch e {
    return auth.key_unavailable(e)
  }

  if proof is not none {
    admin = User { account_id: first_admin_id, token_hash: none }
    return auth.by_proof_lookup_with_id(proof, _ => :found(admin, Int(Role.admin)), User.name)
  }

  auth.by_hash_with_id(request.bearer(), hash => {
    owner = Accounts.whole().find_by_token<TokenOwner>("token_hash", hash) else return :unknown
    :found(User { account_id: owner.id, token_hash: hash }, Int(owner.role))
  }, User.name)
}

// A request is signed in before its body has arrived, so each writer below is looked up again in
// the write's own transaction. Otherwise an admin whose token had just been ended could finish a
// request for a new one.
fn require_live_token(edit tx: Tx, user: User) {
  hash = user.token_hash else return
  if tx.one<Int>("select id from {Accounts.rows()} where token_hash = {hash}") is none {
    fail error.new(401, "That token has been ended.")
  }
}

fn require_role(caller: SignedIn<User>, role: Role) {
  claim succeeds == (caller.role == Int(role))

  if caller.role != Int(role) { fail error.forbidden("Only a {role} may do that.") }
}

pub check Conservator { pub account_id: Int }

pub Conservator is verbs.Caller<User> {
  checks = ["conservator"]

  fn admit(take by: SignedIn<User>, _: (), edit tx: Tx) -> Conservator {
    require_role(by, :conservator)
    require_live_token(edit tx, by.id)
    Conservator { account_id: by.id.account_id }
  }
}

pub check Curator { pub account_id: Int }

pub Curator is verbs.Caller<User> {
  checks = ["curator"]

  fn admit(take by: SignedIn<User>, _: (), edit tx: Tx) -> Curator {
    require_role(by, :curator)
    require_live_token(edit tx, by.id)
    Curator { account_id: by.id.account_id }
  }
}

pub check Admin {}

pub Admin is verbs.Caller<User> {
  checks = ["admin"]

  fn admit(take by: Staff<User>, _: (), edit tx: Tx) -> Admin {
    require_live_token(edit tx, by.id)
    Admin {}
  }
}

// This is for a write that any role may make.
pub check Colleague {}

pub Colleague is verbs.Caller<User> {
  checks = ["colleague"]

  fn admit(take by: SignedIn<User>, _: (), edit tx: Tx) -> Colleague {
    require_live_token(edit tx, by.id)
    Colleague {}
  }
}

// ## Tables
pub type Accounts {}
Accounts is tables.Shared { name = "account" }

// This is all that may be read of an account. It leaves out the token's hash.
pub data Account { id: Int, name: Text, role: Role, can_sign_in: Bool }
pub Account is Json
pub Account is Row

pub fn accounts() -> sql.Rows<Account> {
  """
    select id, name, role, (id = {first_admin_id} or token_hash is not null) as can_sign_in
    from {Accounts.rows()}
    """
}

pub fn accounts_for_admin(_: Admin) -> sql.Writable<Accounts, sql.Everyone> { Accounts.rows() }

pub type Objects {}
Objects is tables.Shared { name = "object" }

// This allows an `Id<Objects>`. A change that replies with a row's text needs one, so that the
// reply isn't repeated after the row has been deleted.
pub Objects is row_ids.Table {
  Key = Int
  fn column() -> row_ids.Column { Objects.whole().ids_in("id") }
}

pub fn objects() -> sql.Rows<Objects> { Objects.rows().read_only() }

pub fn objects_to_add(_: Colleague) -> sql.Writable<Objects, sql.Everyone> { Objects.rows() }

// This has no caller, since it's for the server's own use as it starts.
pub fn objects_to_rekey() -> sql.Writable<Objects, sql.Everyone> { Objects.rows() }

pub type MaterialNames {}
MaterialNames is tables.Shared { name = "material" }

pub fn materials() -> sql.Rows<MaterialNames> { MaterialNames.rows().read_only() }

pub fn materials_for(_: Conservator) -> sql.Writable<MaterialNames, sql.Everyone> {
  MaterialNames.rows()
}

pub type Assessments {}
Assessments is tables.Shared { name = "assessment" }

pub fn assessments() -> sql.Rows<Assessments> { Assessments.rows().read_only() }

pub fn assessments_for(_: Conservator) -> sql.Writable<Assessments, sql.Everyone> {
  Assessments.rows()
}

pub type Cases {}
Cases is tables.Shared { name = "display_case" }

pub fn cases() -> sql.Rows<Cases> { Cases.rows().read_only() }
pub fn cases_for(_: Conservator) -> sql.Writable<Cases, sql.Everyone> { Cases.rows() }

pub type Exposures {}
Exposures is tables.Shared { name = "exposure" }

// This is the light that counts.
pub fn exposures() -> sql.Rows<Exposures> { exposures_with_void().where("voided_at is null") }

pub fn exposures_with_void() -> sql.Rows<Exposures> { Exposures.rows().read_only() }

// A conservator keeps the light that came from elsewhere, and can't touch a display's or an entry
// that's already void.
pub fn exposures_for(_: Conservator) -> sql.Writable<Exposures, sql.Everyone> {
  Exposures.rows().restrict_to("display_id is null").where("voided_at is null")
}

pub fn display_light_for(_: Curator) -> sql.Writable<Exposures, sql.Everyone> {
  Exposures.rows().restrict_to("display_id is not null")
}

pub type Displays {}
Displays is tables.Shared { name = "display" }

pub fn displays() -> sql.Rows<Displays> { Displays.rows().read_only() }
pub fn displays_for(_: Curator) -> sql.Writable<Displays, sql.Everyone> { Displays.rows() }

pub type DisplayObjects {}
DisplayObjects is tables.Shared { name = "display_object" }

pub fn display_objects() -> sql.Rows<DisplayObjects> { DisplayObjects.rows().read_only() }

pub fn display_objects_for(_: Curator) -> sql.Writable<DisplayObjects, sql.Everyone> {
  DisplayObjects.rows()
}

pub type Rotations {}
Rotations is tables.Shared { name = "rotation" }

pub fn rotations() -> sql.Rows<Rotations> { Rotations.rows().read_only() }
pub fn rotations_for(_: Curator) -> sql.Writable<Rotations, sql.Everyone> { Rotations.rows() }
