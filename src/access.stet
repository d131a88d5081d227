// Who is calling, and which tables they may change. Everyone who's signed in works on the same
// prototypes and sees all of them. A statement takes each table from one of these functions.

import error
import json { Json }
import keys
import sql { Row }
import server/auth
import server/db { Tx }
import server/http { MaybeStaff, SignedIn, Staff }
import server/tables
import server/verbs

// ## Callers
// A handler that reads takes a `Reader`, and one that writes a `Writer`. If it's only for leads, it
// takes a `LeadReader` or a `Lead`. Nothing else can get a table.

// In order of rank, since the library knows a role by its number.
pub type Role = engineer | lead
pub Role is Json
pub Role is Row

// The first migration adds this account, which is a lead.
pub const admin_id = 1

// The admin has no `token_hash`.
pub type Login { account: Text, token_hash: [u8; 32]? }

data TokenOwner is Row { id: Int, role: Role }

// The admin's token is a setting. Every other is stored, as its hash.
pub fn sign_in(request: http.SignInRequest, admin_token: keys.Key) -> auth.SignIn<Login> {
  proof = auth.verify_key("ADMIN_TOKEN", request.bearer(), admin_token) catch e {
    return auth.key_unavailable(e)
  }

  if proof is not none {
    return auth.by_proof_lookup_with_id(
      proof,
      _ => :found(Login { account: "{admin_id}", token_hash: none }, Int(Role.lead)),
      login => copy login.account,
    )
  }

  auth.by_hash_with_id(
    request.bearer(),
    hash => {
      owner = Accounts.whole().find_by_token<TokenOwner>("token_hash", hash) else return :unknown
      :found(Login { account: "{owner.id}", token_hash: hash }, Int(owner.role))
    },
    login => copy login.account,
  )
}

fn token_ended() -> error.Error {
  error.new(401, "that token has been replaced, or its account closed")
}

// Someone whose token is good in the data that this transaction sees. Signing in isn't enough,
// since a token can end between that and the transaction.
pub check Reader { signed_in: SignedIn<Login> }

pub fn check_token(edit tx: Tx, take caller: SignedIn<Login>) -> Reader {
  me = Accounts.readable(caller.owner())
  if caller.id.token_hash is some(hash)
      and tx.one<Int>("select id from {me} where token_hash = {hash}") is none {
    fail token_ended()
  }

  Reader { signed_in: caller }
}

pub Reader is verbs.Caller<Login> {
  checks = ["token"]

  fn admit(take by: SignedIn<Login>, _: (), edit tx: Tx) -> Reader { check_token(edit tx, by) }
}

// The same, if they're a lead.
pub check LeadReader { staff: Staff<Login> }

pub LeadReader is verbs.Caller<Login> {
  checks = ["token"]

  fn admit(take by: Staff<Login>, _: (), edit tx: Tx) -> LeadReader {
    _ = check_token(edit tx, http.caller_of_staff(by))
    LeadReader { staff: by }
  }
}

pub fn LeadReader.signed_in(self) -> SignedIn<Login> { http.caller_of_staff(@staff) }

// An account's writes share its turn, and whatever changes the account has it alone. It's an
// advisory lock, since those are granted in order. New writes would share a row's lock ahead of a
// lead who's waiting for it.
fn wait_for_turn(edit tx: Tx, account: Str, is_shared: Bool) {
  _ = tx.one<Text>("""
    select case when {is_shared} then pg_advisory_xact_lock_shared(key) else pg_advisory_xact_lock(key) end
    from hashtextextended(current_schema() || '.account.' || {account}, 0) as key
    """)
}

// Like `check_token`, for a write. Whatever would end the token waits for the commit.
fn lock_token(edit tx: Tx, take caller: SignedIn<Login>) -> Reader {
  hash = caller.id.token_hash else return Reader { signed_in: caller }
  wait_for_turn(edit tx, caller.id.account, is_shared: true)

  // A snapshot is from before that wait, so only locking the row shows whether it has changed.
  me = Accounts.writable(caller.owner())
  if tx.one<Int>("select id from {me} where token_hash = {hash} for share") is none {
    fail token_ended()
  }

  Reader { signed_in: caller }
}

// Someone whose token is good until this transaction ends.
pub check Writer { pub readonly caller: Reader, pub readonly is_lead: Bool }

pub Writer is verbs.Caller<Login> {
  checks = ["token"]

  fn admit(take by: MaybeStaff<Login>, _: (), edit tx: Tx) -> Writer {
    Writer { is_lead: by.staff is not none, caller: lock_token(edit tx, by.caller) }
  }
}

// The same, if they're a lead.
pub check Lead { pub readonly caller: Reader, staff: Staff<Login> }

pub Lead is verbs.Caller<Login> {
  checks = ["token"]

  fn admit(take by: Staff<Login>, _: (), edit tx: Tx) -> Lead {
    Lead { caller: lock_token(edit tx, http.caller_of_staff(by)), staff: by }
  }
}

// For a route that's admitted in a snapshot first, where no lock can be taken.
pub fn LeadReader.to_lead(self, edit tx: Tx) -> Lead {
  Lead { caller: lock_token(edit tx, @signed_in()), staff: @staff }
}

// ## Tables

pub type Accounts {}

Accounts is tables.OfMember {
  name = "account"
  member_column = "id"
  may_cross = ["added_by"]
}

pub fn own_account(caller: Reader) -> sql.Rows<Accounts> {
  Accounts.readable(caller.signed_in.owner())
}

pub fn accounts(lead: LeadReader) -> sql.Rows<Accounts> {
  Accounts.whole().for_staff(lead.staff).read_only()
}

pub fn accounts_to_add(lead: Lead) -> sql.Writable<Accounts, sql.Everyone> {
  tables.any_owner_references<Accounts>()  // A new account names the lead who added it.
  Accounts.whole().for_staff(lead.staff)
}

// Waits for the account's writes that are under way, and keeps later ones waiting until the commit.
// Call it at read committed. A serializable transaction could conflict with what it has waited for,
// each time that it was run.
pub fn account_to_change(edit tx: Tx, lead: Lead, id: Int) -> sql.Writable<Accounts, sql.Everyone> {
  wait_for_turn(edit tx, "{id}", is_shared: false)
  Accounts.whole().for_staff(lead.staff).where("id = {id}")
}

pub type Bins {}
Bins is tables.Shared { name = "bin" }

pub fn bins(_: Reader) -> sql.Rows<Bins> { Bins.rows().read_only() }
pub fn bins_to_change(_: Writer) -> sql.Writable<Bins, sql.Everyone> { Bins.rows() }

pub type Kinds {}
Kinds is tables.Shared { name = "kind" }

pub fn kinds(_: Reader) -> sql.Rows<Kinds> { Kinds.rows().read_only() }
pub fn kinds_for_lead(_: Lead) -> sql.Writable<Kinds, sql.Everyone> { Kinds.rows() }

pub type Designs {}
Designs is tables.Shared { name = "design" }

pub fn designs(_: Reader) -> sql.Rows<Designs> { Designs.rows().read_only() }
pub fn designs_for_lead(_: Lead) -> sql.Writable<Designs, sql.Everyone> { Designs.rows() }

pub type Slots {}
Slots is tables.Shared { name = "slot" }

pub fn slots(_: Reader) -> sql.Rows<Slots> { Slots.rows().read_only() }
pub fn slots_for_lead(_: Lead) -> sql.Writable<Slots, sql.Everyone> { Slots.rows() }

pub type Units {}
Units is tables.Shared { name = "unit" }

pub fn units(_: Reader) -> sql.Rows<Units> { Units.rows().read_only() }
pub fn units_for_lead(_: Lead) -> sql.Writable<Units, sql.Everyone> { Units.rows() }

pub type Parts {}

Parts is tables.Shared {
  name = "part"
  fixed = ["serial", "kind"]
}

pub fn parts(_: Reader) -> sql.Rows<Parts> { Parts.rows().read_only() }
pub fn parts_to_change(_: Writer) -> sql.Writable<Parts, sql.Everyone> { Parts.rows() }

pub type History {}
History is tables.Shared { name = "history" }

pub fn history(_: Reader) -> sql.Rows<History> { History.rows().read_only() }
pub fn history_to_change(_: Writer) -> sql.Writable<History, sql.Everyone> { History.rows() }

pub type Reservations {}
Reservations is tables.Shared { name = "reservation" }

pub fn reservations(_: Reader) -> sql.Rows<Reservations> { Reservations.rows().read_only() }

pub fn reservations_to_add(_: Writer) -> sql.Writable<Reservations, sql.Everyone> {
  Reservations.rows()
}

// A lead may cancel anyone's, and an engineer only their own.
pub fn reservations_to_cancel(user: Writer) -> sql.Writable<Reservations, sql.Everyone> {
  if user.is_lead { return Reservations.rows() }
  Reservations.rows().where("account_id::text = {user.caller.signed_in.id.account}")
}

pub type Jobs {}
Jobs is tables.Shared { name = "job" }

pub fn jobs(_: Reader) -> sql.Rows<Jobs> { Jobs.rows().read_only() }
pub fn jobs_to_advance(_: Writer) -> sql.Writable<Jobs, sql.Everyone> { Jobs.rows() }
pub fn jobs_for_lead(_: Lead) -> sql.Writable<Jobs, sql.Everyone> { Jobs.rows() }

pub type JobSteps {}
JobSteps is tables.Shared { name = "job_step" }

pub fn job_steps(_: Reader) -> sql.Rows<JobSteps> { JobSteps.rows().read_only() }
pub fn job_steps_for_lead(_: Lead) -> sql.Writable<JobSteps, sql.Everyone> { JobSteps.rows() }

pub type JobHoles {}
JobHoles is tables.Shared { name = "job_hole" }

pub fn job_holes(_: Reader) -> sql.Rows<JobHoles> { JobHoles.rows().read_only() }
pub fn job_holes_for_lead(_: Lead) -> sql.Writable<JobHoles, sql.Everyone> { JobHoles.rows() }
