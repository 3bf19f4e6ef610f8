// Who is calling, which rows they may reach, and the locks that keep that true until they commit. A
// statement can only take a table from one of these functions, so a handler can't forget the rule.
//
// - `visible_…` is what a caller sees on all of their stages, and `…_of_stage` is what one stage
//   has. Both are read-only.
// - `all_…` covers every stage, and `…_to_…` is for the write that it names. The claims and the
//   limits can only be written in that second way.
// - `hold_…` checks a permission and locks it, so that ending it has to wait for the commit.

import error
import json { Json }
import keys
import sql { Row }
import server/auth
import server/db { Tx }
import server/http { MaybeStaff, SignedIn, Staff }
import server/row_ids { Id }
import server/tables
import server/verbs
import ./spectrum { Khz }

// ## Callers

// In order of rank, since the library knows a role by its number.
pub type Role = engineer | coordinator
pub Role is Json
pub Role is Row

// A handler that takes one of these answers an engineer with 403.
pub type Coordinator = Staff<Login>

// The first migration adds this account, which is a coordinator's.
pub const admin_id = 1

// Whose token a request came with. The admin's isn't stored, so it has no hash.
pub type Login { account_id: Int, token_hash: [u8; 32]? }

fn account_name(login: Login) -> Text { "{login.account_id}" }

data TokenOwner is Row { id: Int, role: Role }

// The admin's token is a setting. Every other is stored, as its hash.
pub fn sign_in(request: http.SignInRequest, admin_token: keys.Key) -> auth.SignIn<Login> {
  proof = auth.verify_key("ADMIN_TOKEN", request.bearer(), admin_token) catch e {
    return auth.key_unavailable(e)
  }

  if proof is not none {
    admin = Login { account_id: admin_id, token_hash: none }
    return auth.by_proof_lookup_with_id(
      proof,
      _ => :found(admin, Int(Role.coordinator)),
      account_name,
    )
  }

  auth.by_hash_with_id(request.bearer(), find_login, account_name)
}

fn find_login(take hash: [u8; 32]) -> auth.LookupResult<Login> {
  owner = Accounts.whole().find_by_token<TokenOwner>("token_hash", hash) else return :unknown
  :found(Login { account_id: owner.id, token_hash: hash }, Int(owner.role))
}

// Fails with 401 if the caller's token has been revoked or replaced since their request arrived,
// and otherwise makes that wait for the commit. The lock is exclusive, as in `hold_stages`, but
// lets other transactions add rows that refer to the account.
pub fn hold_token(edit tx: Tx, login: Login) {
  hash = login.token_hash else return
  account = Accounts.rows().where("id = {login.account_id} and token_hash = {hash}")
  if tx.one<Int>("select id from {account} for no key update") is none {
    fail error.new(401, "that token has been revoked or replaced")
  }
}

// A coordinator whose token stands until their transaction ends. A handler that writes takes one.
pub check ActingCoordinator { pub readonly coordinator: Coordinator }

pub ActingCoordinator is verbs.Caller<Login> {
  checks = ["still has the token"]

  fn admit(take by: Coordinator, _given: (), edit tx: Tx) -> ActingCoordinator {
    hold_token(edit tx, by.id)
    ActingCoordinator { coordinator: by }
  }
}

// An engineer who works the stage in the request's path.
pub check StageEngineer { pub readonly id: Int, pub readonly stage_id: Int }

pub data OnStage { stage_id: Int }

fn not_on_crew() -> error.Error { error.forbidden("you aren't one of that stage's engineers") }

pub StageEngineer is verbs.Caller<Login> {
  checks = ["still has the token", "works the stage"]

  fn admit(take by: SignedIn<Login>, given: OnStage, edit tx: Tx) -> StageEngineer {
    hold_token(edit tx, by.id)
    if not hold_stages(edit tx, by).has(given.stage_id) { fail not_on_crew() }
    StageEngineer { id: by.id.account_id, stage_id: given.stage_id }
  }
}

// Someone who may see the bands and claims of the stage in the request's path: one of its
// engineers, or a coordinator. It takes no locks, so it's only for reads.
pub check StageViewer { pub readonly stage_id: Int }

pub StageViewer is verbs.Caller<Login> {
  checks = ["works the stage or is a coordinator"]
  may_write = false

  fn admit(take by: MaybeStaff<Login>, given: OnStage, edit tx: Tx) -> StageViewer {
    if tx.one<Int>(select_visible_stage(by, given.stage_id)) is none {
      fail if by.staff is none { not_on_crew() } else { error.not_found() }
    }

    StageViewer { stage_id: given.stage_id }
  }
}

pub fn StageEngineer.viewer(self) -> StageViewer { StageViewer { stage_id: @stage_id } }

pub fn view_stage(_: Coordinator, stage_id: Int) -> StageViewer { StageViewer { stage_id } }

// Someone who may release claims until their transaction ends. A coordinator may release any, and
// an engineer those of the stages that were held.
pub check Releaser { is_coordinator: Bool, held_stages: List<Int> }

pub fn hold_releaser(edit tx: Tx, user: MaybeStaff<Login>) -> Releaser {
  hold_token(edit tx, user.caller.id)
  Releaser {
    is_coordinator: user.staff is not none,
    held_stages: hold_stages(edit tx, user.caller),
  }
}

// ## Accounts

pub type Accounts {}

Accounts is tables.Shared {
  name = "account"
  fixed = ["role"]
}

pub Accounts is row_ids.Table {
  Key = Int
  fn column() -> row_ids.Column { Accounts.whole().ids_in("id") }
}

pub fn own_account(user: SignedIn<Login>) -> sql.Rows<Accounts> {
  Accounts.rows().where("id = {user.id.account_id}").read_only()
}

pub fn all_accounts(_: Coordinator) -> sql.Writable<Accounts, sql.Everyone> { Accounts.rows() }

// ## Stages

pub type Stages {}
Stages is tables.Shared { name = "stage" }

pub Stages is row_ids.Table {
  Key = Int
  fn column() -> row_ids.Column { Stages.whole().ids_in("id") }
}

// Each row says that an engineer works a stage.
pub type Assignments {}
Assignments is tables.Shared { name = "assignment" }

fn assignments_of(user: SignedIn<Login>) -> sql.Writable<Assignments, sql.Everyone> {
  Assignments.rows().where("engineer_id = {user.id.account_id}")
}

// Returns the stages that a caller works, and makes their removal from one wait for the commit.
// With a shared lock, an engineer's overlapping requests could keep their removal waiting.
fn hold_stages(edit tx: Tx, user: SignedIn<Login>) -> List<Int> {
  tx.all<Int>("select stage_id from {assignments_of(user)} order by stage_id for update")
}

// Returns whether an engineer works a stage, and likewise makes their removal wait for the commit.
// Call it before `turns.take_turn`, since their own writes take the locks in that order.
pub fn hold_assignment(
  edit tx: Tx,
  coordinator: Coordinator,
  stage_id: Int,
  engineer_id: Int,
) -> Bool {
  found =
    all_assignments(coordinator).where("stage_id = {stage_id} and engineer_id = {engineer_id}")
  tx.one<Int>("select stage_id from {found} for update") is not none
}

pub fn all_stages(_: Coordinator) -> sql.Writable<Stages, sql.Everyone> { Stages.rows() }

// A coordinator sees every stage, and an engineer those that they work.
pub fn visible_stages(user: MaybeStaff<Login>) -> sql.Rows<Stages> {
  if user.staff is not none { return Stages.rows().read_only() }
  Stages.rows()
    .where("id in (select assignment.stage_id from {assignments_of(user.caller)})")
    .read_only()
}

// Asks whether a caller sees a stage. It gives the stage's id if they do, and otherwise no row.
pub fn select_visible_stage(user: MaybeStaff<Login>, stage_id: Int) -> sql.Statement<Int> {
  "select id from {visible_stages(user)} where id = {stage_id}"
}

pub fn all_assignments(_: Coordinator) -> sql.Writable<Assignments, sql.Everyone> {
  Assignments.rows()
}

pub fn engineers_of(_: Coordinator, stage_id: Int) -> sql.Rows<Accounts> {
  crew = Assignments.rows().where("stage_id = {stage_id}")
  Accounts.rows().where("id in (select assignment.engineer_id from {crew})").read_only()
}

// ## Bands

pub type Bands {}
Bands is tables.Shared { name = "band" }

pub fn all_bands(_: Coordinator) -> sql.Writable<Bands, sql.Everyone> { Bands.rows() }

pub fn visible_bands(user: MaybeStaff<Login>) -> sql.Rows<Bands> {
  Bands.rows().where("stage_id in (select stage.id from {visible_stages(user)})").read_only()
}

pub fn bands_of_stage(viewer: StageViewer) -> sql.Rows<Bands> {
  Bands.rows().where("stage_id = {viewer.stage_id}").read_only()
}

// ## Limits

pub type SiteLimits {}
SiteLimits is tables.Shared { name = "limits" }

pub fn limits() -> sql.Rows<SiteLimits> { SiteLimits.rows().read_only() }

pub fn limits_to_set(_: Coordinator) -> sql.Writable<SiteLimits, sql.Everyone> { SiteLimits.rows() }

// ## Claims
// main.stet says who may call each function that returns claims or limits to write. If you add
// one, add it there too.

pub type Claims {}

Claims is tables.Shared {
  name = "claim"
  fixed = ["id", "frequency_khz", "claimed_at", "label"]
}

pub Claims is row_ids.Table {
  Key = Int
  fn column() -> row_ids.Column { Claims.whole().ids_in("id") }
}

pub fn all_claims(_: Coordinator) -> sql.Rows<Claims> { Claims.rows().read_only() }

pub fn visible_claims(user: MaybeStaff<Login>) -> sql.Rows<Claims> {
  Claims.rows().where("stage_id in (select stage.id from {visible_stages(user)})").read_only()
}

pub fn claims_of_stage(viewer: StageViewer) -> sql.Rows<Claims> {
  Claims.rows().where("stage_id = {viewer.stage_id}").read_only()
}

pub fn claims_to_add_or_replace(engineer: StageEngineer) -> sql.Writable<Claims, sql.Everyone> {
  Claims.rows().restrict_to("stage_id = {engineer.stage_id}")
}

pub fn claims_to_release(releaser: Releaser) -> sql.Writable<Claims, sql.Everyone> {
  if releaser.is_coordinator { return Claims.rows() }

  // A stage that they've joined since isn't held, so they could leave it again before the commit.
  Claims.rows().where("stage_id = any({releaser.held_stages})")
}

pub fn claims_to_hand_over(_: Coordinator) -> sql.Writable<Claims, sql.Everyone> { Claims.rows() }

// A check needs every stage's frequencies, whoever is asking, but not whose they are.
pub fn all_carriers(edit tx: Tx) -> List<Khz> {
  tx.all<Khz>("select frequency_khz from {Claims.rows()} order by frequency_khz")
}

// A claim's id, and whose it is.
pub data Holding is Json, Row { id: Int, stage_id: Int, engineer_id: Int }

// Returns whether each of these claims is still active, with that stage and engineer. It doesn't
// say who has one that isn't.
pub fn are_current(holdings: [Holding]) -> Bool {
  ids = holdings.map(each => each.id)
  found =
    db.all<Holding>("select id, stage_id, engineer_id from {Claims.rows()} where id = any({ids})")
  holdings.all(each => found.has(each))
}
