// Who is calling, and which rows they may reach. A statement takes each table from one of these
// functions, and the library adds the owner's condition, so a handler can't forget it.

import error
import json { Json }
import keys
import sql { Row }
import time { Date }
import server/auth
import server/http { MaybeStaff, SignedIn, Staff }
import server/row_ids { Id }
import server/tables
import server/verbs
import ./refunds { Grade }

// ## Callers

// The library knows a role by its position here. Everyone after `dealer` is staff.
pub type Role = dealer | clerk | inspector | workshop | planner | admin
pub Role is Json
pub Role is Row

pub const lowest_staff_rank = Int(Role.clerk)

// Staff have different jobs and not ranks, but an admin may do any of them.
fn Role.may_work_as(self, job: Role) -> Bool { self == job or self == :admin }

// Each `admit` below claims just who is let in, without using `may_work_as`.
spec fn is_own_job_or_admin(rank: Int, job: Role) -> Bool {
  rank == Int(job) or rank == Int(Role.admin)
}

fn require_job(staff: Staff<Text>, job: Role) {
  if not Role.all[staff.role].may_work_as(job) { fail error.forbidden() }
}

fn roles_refused(job: Role) -> List<Str> {
  Role.all.filter(role => not role.may_work_as(job)).map(role => role.name)
}

pub check Dealer { caller: SignedIn<Text> }

pub Dealer is verbs.Caller<Text> {
  checks = ["dealer"]
  fn admit(take by: SignedIn<Text>, _given: (), edit _tx: verbs.NoDatabase) -> Dealer {
    claim succeeds == (by.role == Int(Role.dealer))

    if Role.all[by.role] != :dealer { fail error.forbidden() }
    Dealer { caller: by }
  }
}

pub check Admin { staff: Staff<Text> }

pub Admin is verbs.Caller<Text> {
  checks = roles_refused(:admin)
  fn admit(take by: Staff<Text>, _given: (), edit _tx: verbs.NoDatabase) -> Admin {
    claim succeeds == (by.role == Int(Role.admin))

    require_job(by, :admin)
    Admin { staff: by }
  }
}

pub check Clerk { pub readonly staff: Staff<Text> }

pub Clerk is verbs.Caller<Text> {
  checks = roles_refused(:clerk)
  fn admit(take by: Staff<Text>, _given: (), edit _tx: verbs.NoDatabase) -> Clerk {
    claim succeeds == is_own_job_or_admin(by.role, :clerk)

    require_job(by, :clerk)
    Clerk { staff: by }
  }
}

pub check Inspector { pub readonly staff: Staff<Text> }

pub Inspector is verbs.Caller<Text> {
  checks = roles_refused(:inspector)
  fn admit(take by: Staff<Text>, _given: (), edit _tx: verbs.NoDatabase) -> Inspector {
    claim succeeds == is_own_job_or_admin(by.role, :inspector)

    require_job(by, :inspector)
    Inspector { staff: by }
  }
}

pub check Workshop { pub readonly staff: Staff<Text> }

pub Workshop is verbs.Caller<Text> {
  checks = roles_refused(:workshop)
  fn admit(take by: Staff<Text>, _given: (), edit _tx: verbs.NoDatabase) -> Workshop {
    claim succeeds == is_own_job_or_admin(by.role, :workshop)

    require_job(by, :workshop)
    Workshop { staff: by }
  }
}

pub check Planner { pub readonly staff: Staff<Text> }

pub Planner is verbs.Caller<Text> {
  checks = roles_refused(:planner)
  fn admit(take by: Staff<Text>, _given: (), edit _tx: verbs.NoDatabase) -> Planner {
    claim succeeds == is_own_job_or_admin(by.role, :planner)

    require_job(by, :planner)
    Planner { staff: by }
  }
}

// The first migration adds this account.
pub const first_admin_id = 1

data TokenOwner is Row { id: Int, role: Role }

// The first admin's token is a setting. Every other is stored, as its hash.
pub fn sign_in(request: http.SignInRequest, admin_token: keys.Key) -> auth.SignIn<Text> {
  proof = auth.verify_key("ADMIN_TOKEN", request.bearer(), admin_token) catch e {
    return auth.key_unavailable(e)
  }

  if proof is not none {
    return auth.by_proof_lookup(proof, _ => :found("{first_admin_id}", Int(Role.admin)))
  }

  auth.by_hash(request.bearer(), hash => {
    owner = Accounts.whole().find_by_token<TokenOwner>("token_hash", hash) else return :unknown
    :found("{owner.id}", Int(owner.role))
  })
}

// ## Tables

pub type Accounts {}

Accounts is tables.OfMember {
  name = "account"
  member_column = "id"
}

pub fn accounts_to_edit(admin: Admin) -> sql.Writable<Accounts, sql.Everyone> {
  Accounts.whole().for_staff(admin.staff)
}

pub fn accounts_for_staff(staff: Staff<Text>) -> sql.Rows<Accounts> {
  Accounts.whole().for_staff(staff).read_only()
}

// Locking a row takes the right to write it. package.stet lets only settling.stet call this.
pub fn accounts_to_lock(staff: Staff<Text>) -> sql.Writable<Accounts, sql.Everyone> {
  Accounts.whole().for_staff(staff)
}

pub type Families {}
Families is tables.Shared { name = "family" }

pub Families is row_ids.Table {
  Key = Int
  fn column() -> row_ids.Column { Families.whole().ids_in("id") }
}

pub fn families() -> sql.Rows<Families> { Families.rows().read_only() }
pub fn families_to_edit(_: Clerk) -> sql.Writable<Families, sql.Everyone> { Families.rows() }

pub type Parts {}

Parts is tables.Shared {
  name = "part"
  fixed = ["part_number", "family_id"]
}

pub Parts is row_ids.Table {
  Key = Int
  fn column() -> row_ids.Column { Parts.whole().ids_in("id") }
}

pub fn parts() -> sql.Rows<Parts> { Parts.rows().read_only() }
pub fn parts_to_edit(_: Clerk) -> sql.Writable<Parts, sql.Everyone> { Parts.rows() }

pub type Deposits {}

Deposits is tables.OfMember {
  name = "deposit"
  member_column = "dealer_id"
}

pub Deposits is row_ids.Table {
  Key = Int
  fn column() -> row_ids.Column { Deposits.whole().ids_in("id") }
}

pub fn all_deposits(staff: Staff<Text>) -> sql.Rows<Deposits> {
  Deposits.whole().for_staff(staff).read_only()
}

pub fn visible_deposits(user: MaybeStaff<Text>) -> sql.Rows<Deposits> {
  if user.staff is some(staff) { return all_deposits(staff) }
  Deposits.readable(user.caller.owner())
}

pub fn deposits_to_add(clerk: Clerk) -> sql.Writable<Deposits, sql.Everyone> {
  Deposits.whole().for_staff(clerk.staff)
}

pub type Purchases {}

Purchases is tables.Shared {
  name = "purchase"
  fixed = ["reference", "part_number", "family_id", "quantity"]
}

pub Purchases is row_ids.Table {
  Key = Int
  fn column() -> row_ids.Column { Purchases.whole().ids_in("id") }
}

pub fn all_purchases(_: Staff<Text>) -> sql.Writable<Purchases, sql.Everyone> { Purchases.rows() }

pub type Cores {}

Cores is tables.OfMember {
  name = "core"
  member_column = "dealer_id"
}

pub Cores is row_ids.Table {
  Key = Int
  fn column() -> row_ids.Column { Cores.whole().ids_in("id") }
}

pub fn all_cores(staff: Staff<Text>) -> sql.Writable<Cores, sql.Everyone> {
  Cores.whole().for_staff(staff)
}

pub fn visible_cores(user: MaybeStaff<Text>) -> sql.Rows<Cores> {
  if user.staff is some(staff) { return all_cores(staff).read_only() }
  Cores.readable(user.caller.owner())
}

pub fn own_cores(dealer: Dealer) -> sql.Writable<Cores> { Cores.writable(dealer.caller.owner()) }

data Match is Row {
  id: Int,
  deposit_id: Int?,
  arrived_on: Date?,
  grade: Grade?,
  refund_cents: Int?,
}

pub data DepositWithCore is Row {
  id: Int,
  dealer_id: Int,
  reference: Text,
  part_number: Text,
  family_id: Int,
  paid_cents: Int,
  sold_on: Date,
  expires_on: Date,
  damaged_refund_percent: Int,
  scrap_refund_percent: Int,

  // These are its core's, and are none if it has no core.
  core_id: Int?,
  arrived_on: Date?,
  grade: Grade?,
  refund_cents: Int?,
}

// Whoever may see a deposit may see its core, since a foreign key keeps both one dealer's.
//
// The core is found by `deposit_id` alone. If its dealer or family were named too, and were newer
// than Postgres's statistics, it would read all of their cores again for each deposit.
pub fn with_cores(deposits: sql.Rows<Deposits>) -> sql.Rows<DepositWithCore> {
  matches = Cores.whole().any_owner_read<Match>("true")
  """
    select deposit.*, core.id as core_id, core.arrived_on, core.grade, core.refund_cents
    from {deposits} left join {matches} on core.deposit_id = deposit.id
    """
}
