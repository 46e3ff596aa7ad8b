// Who is calling, and which tables they may change. Everyone who is signed in works for the one
// museum, and may read all of its records. A statement takes each table from one of these
// functions, so a handler can't write to one without the caller that it asks for.

import error
import json { Json }
import keys
import sql { Row }
import server/auth
import server/http { SignedIn, Staff }
import server/row_ids { Id }
import server/tables
import server/verbs

// ## Callers
// The library knows a role by its number, and takes the last for its `Staff`. Otherwise they have
// no rank: an admin manages the accounts, and can't stand in for a curator or a conservator.
pub type Role = curator | conservator | admin
pub Role is Json
pub Role is Row

// The first migration adds this account.
pub const first_admin_id = 1

data TokenOwner is Row { id: Int, role: Role }

// The first admin's token is a setting. Every other is stored, as its hash.
pub fn sign_in(request: http.SignInRequest, admin_token: keys.Key) -> auth.SignIn<Text> {
  proof = auth.verify_key("ADMIN_TOKEN", request.bearer(), admin_token) catch e {
    return auth.key_unavailable(e)
  }

  if proof is not none {
    return auth.by_proof_lookup(proof, _ => :found("{first_admin_id}", Int(Role.admin)))
  }

  auth.by_hash(request.bearer(), hash => {
    owner = Accounts.whole().find_by_token<TokenOwner>("token_hash", hash) else return :unknown
    :found("{owner.id}", Int(owner.role))
  })
}

fn require_role(caller: SignedIn<Text>, role: Role) {
  claim succeeds == (caller.role == Int(role))

  if caller.role != Int(role) { fail error.forbidden("Only a {role} may do that.") }
}

pub check Conservator { pub account_id: Int }

pub Conservator is verbs.Caller<Text> {
  checks = ["conservator"]

  fn admit(take by: SignedIn<Text>, _: (), edit _tx: verbs.NoDatabase) -> Conservator {
    require_role(by, :conservator)
    Conservator { account_id: account_id(by) }
  }
}

pub check Curator { pub account_id: Int }

pub Curator is verbs.Caller<Text> {
  checks = ["curator"]

  fn admit(take by: SignedIn<Text>, _: (), edit _tx: verbs.NoDatabase) -> Curator {
    require_role(by, :curator)
    Curator { account_id: account_id(by) }
  }
}

fn account_id(caller: SignedIn<Text>) -> Int {
  caller.id.to_int() else panic("sign_in names each caller by their account's number")
}

// ## Tables
pub type Accounts {}
Accounts is tables.Shared { name = "account" }

// This is all that may be read of an account. It leaves out the token's hash.
pub data Account { id: Int, name: Text, role: Role, can_sign_in: Bool }
pub Account is Json
pub Account is Row

pub fn accounts() -> sql.Rows<Account> {
  """
    select id, name, role, (id = {first_admin_id} or token_hash is not null) as can_sign_in
    from {Accounts.rows()}
    """
}

pub fn accounts_for_admin(admin: Staff<Text>) -> sql.Writable<Accounts, sql.Everyone> {
  Accounts.whole().for_staff(admin)
}

pub type Objects {}
Objects is tables.Shared { name = "object" }

// This allows an `Id<Objects>`. A change that replies with a row's text needs one, so that the
// reply isn't repeated after the row has been deleted.
pub Objects is row_ids.Table {
  Key = Int
  fn column() -> row_ids.Column { Objects.whole().ids_in("id") }
}

pub fn objects() -> sql.Rows<Objects> { Objects.rows().read_only() }

pub fn objects_to_add(_: SignedIn<Text>) -> sql.Writable<Objects, sql.Everyone> { Objects.rows() }

pub type MaterialNames {}
MaterialNames is tables.Shared { name = "material" }

pub fn materials() -> sql.Rows<MaterialNames> { MaterialNames.rows().read_only() }

pub fn materials_for(_: Conservator) -> sql.Writable<MaterialNames, sql.Everyone> {
  MaterialNames.rows()
}

pub type Assessments {}
Assessments is tables.Shared { name = "assessment" }

pub fn assessments() -> sql.Rows<Assessments> { Assessments.rows().read_only() }

pub fn assessments_for(_: Conservator) -> sql.Writable<Assessments, sql.Everyone> {
  Assessments.rows()
}

pub type Cases {}
Cases is tables.Shared { name = "display_case" }

pub fn cases() -> sql.Rows<Cases> { Cases.rows().read_only() }
pub fn cases_for(_: Conservator) -> sql.Writable<Cases, sql.Everyone> { Cases.rows() }

pub type Exposures {}
Exposures is tables.Shared { name = "exposure" }

// This is the light that counts.
pub fn exposures() -> sql.Rows<Exposures> { exposures_with_void().where("voided_at is null") }

pub fn exposures_with_void() -> sql.Rows<Exposures> { Exposures.rows().read_only() }

// A conservator keeps the light that came from elsewhere, and can't touch a display's or an entry
// that's already void.
pub fn exposures_for(_: Conservator) -> sql.Writable<Exposures, sql.Everyone> {
  Exposures.rows().restrict_to("display_id is null").where("voided_at is null")
}

pub fn display_light_for(_: Curator) -> sql.Writable<Exposures, sql.Everyone> {
  Exposures.rows().restrict_to("display_id is not null")
}

pub type Displays {}
Displays is tables.Shared { name = "display" }

pub fn displays() -> sql.Rows<Displays> { Displays.rows().read_only() }
pub fn displays_for(_: Curator) -> sql.Writable<Displays, sql.Everyone> { Displays.rows() }

pub type DisplayObjects {}
DisplayObjects is tables.Shared { name = "display_object" }

pub fn display_objects() -> sql.Rows<DisplayObjects> { DisplayObjects.rows().read_only() }

pub fn display_objects_for(_: Curator) -> sql.Writable<DisplayObjects, sql.Everyone> {
  DisplayObjects.rows()
}
