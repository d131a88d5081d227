// Who is calling, and which tables they may change. Everyone who's signed in works on the same
// prototypes and sees all of them. A statement takes each table from one of these functions.

import json { Json }
import keys
import sql { Row }
import server/auth
import server/http { MaybeStaff, SignedIn, Staff }
import server/tables

// ## Callers
// A handler that takes a `Staff` is for leads, and one that takes a `SignedIn` is for everyone.

// In order of rank, since the library knows a role by its number.
pub type Role = engineer | lead
pub Role is Json
pub Role is Row

// The first migration adds this account, which is a lead.
pub const admin_id = 1

data TokenOwner is Row { id: Int, role: Role }

// The admin's token is a setting. Every other is stored, as its hash.
pub fn sign_in(request: http.SignInRequest, admin_token: keys.Key) -> auth.SignIn<Text> {
  proof = auth.verify_key("ADMIN_TOKEN", request.bearer(), admin_token) catch e {
    return auth.key_unavailable(e)
  }

  if proof is not none {
    return auth.by_proof_lookup(proof, _ => :found("{admin_id}", Int(Role.lead)))
  }

  auth.by_hash(request.bearer(), hash => {
    owner = Accounts.whole().find_by_token<TokenOwner>("token_hash", hash) else return :unknown
    :found("{owner.id}", Int(owner.role))
  })
}

// ## Tables

pub type Accounts {}

Accounts is tables.OfMember {
  name = "account"
  member_column = "id"
}

pub fn own_account(caller: SignedIn<Text>) -> sql.Rows<Accounts> {
  Accounts.readable(caller.owner())
}

pub fn accounts_for_lead(lead: Staff<Text>) -> sql.Writable<Accounts, sql.Everyone> {
  Accounts.whole().for_staff(lead)
}

pub type Bins {}
Bins is tables.Shared { name = "bin" }

pub fn bins(_: SignedIn<Text>) -> sql.Writable<Bins, sql.Everyone> { Bins.rows() }

pub type Kinds {}
Kinds is tables.Shared { name = "kind" }

pub fn kinds(_: SignedIn<Text>) -> sql.Rows<Kinds> { Kinds.rows().read_only() }
pub fn kinds_for_lead(_: Staff<Text>) -> sql.Writable<Kinds, sql.Everyone> { Kinds.rows() }

pub type Designs {}
Designs is tables.Shared { name = "design" }

pub fn designs(_: SignedIn<Text>) -> sql.Rows<Designs> { Designs.rows().read_only() }
pub fn designs_for_lead(_: Staff<Text>) -> sql.Writable<Designs, sql.Everyone> { Designs.rows() }

pub type Slots {}
Slots is tables.Shared { name = "slot" }

pub fn slots(_: SignedIn<Text>) -> sql.Rows<Slots> { Slots.rows().read_only() }
pub fn slots_for_lead(_: Staff<Text>) -> sql.Writable<Slots, sql.Everyone> { Slots.rows() }

pub type Units {}
Units is tables.Shared { name = "unit" }

pub fn units(_: SignedIn<Text>) -> sql.Rows<Units> { Units.rows().read_only() }
pub fn units_for_lead(_: Staff<Text>) -> sql.Writable<Units, sql.Everyone> { Units.rows() }

pub type Parts {}

Parts is tables.Shared {
  name = "part"
  fixed = ["serial", "kind"]
}

pub fn parts(_: SignedIn<Text>) -> sql.Writable<Parts, sql.Everyone> { Parts.rows() }

pub type History {}
History is tables.Shared { name = "history" }

pub fn history(_: SignedIn<Text>) -> sql.Writable<History, sql.Everyone> { History.rows() }

pub type Reservations {}
Reservations is tables.Shared { name = "reservation" }

pub fn reservations(_: SignedIn<Text>) -> sql.Writable<Reservations, sql.Everyone> {
  Reservations.rows()
}

// A lead may cancel anyone's, and an engineer only their own.
pub fn reservations_to_cancel(user: MaybeStaff<Text>) -> sql.Writable<Reservations, sql.Everyone> {
  if user.staff is not none { return Reservations.rows() }
  Reservations.rows().where("account_id::text = {user.caller.id}")
}
