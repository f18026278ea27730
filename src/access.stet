// Who is calling, and which tables they may reach. A statement takes each table from one of these
// functions, so a handler can't write the store's data without a `Turn`.

import error
import json { Json }
import keys
import semaphore
import sql { Row }
import tasks
import server/auth
import server/db { Tx }
import server/http { SignedIn, Staff }
import server/marks
import server/row
import server/tables
import server/verbs

// ## Callers

// The library knows a role by its position, and its `Staff` is our admin, who may do everything.
pub type Role = counter | manager | loader | admin
pub Role is Json
pub Role is Row

// The first migration adds this account.
const admin_id: Str = "1"

// A caller's account, and the stored token that they sent. That's none for ADMIN_TOKEN.
pub type Bearer { account: Text, token_hash: [u8; 32]? }

data TokenOwner is Row { id: Int, role: Role }

// The admin's token is a setting. Every other is stored, as its hash.
pub fn sign_in(request: http.SignInRequest, admin_token: keys.Key) -> auth.SignIn<Bearer> {
  proof = auth.verify_key("ADMIN_TOKEN", request.bearer(), admin_token) catch e {
    return auth.key_unavailable(e)
  }

  if proof is not none {
    return auth.by_proof_lookup_with_id(
      proof,
      _ => :found(Bearer { account: admin_id, token_hash: none }, Int(Role.admin)),
      bearer => bearer.account,
    )
  }

  auth.by_hash_with_id(request.bearer(), find_bearer, bearer => bearer.account)
}

fn find_bearer(take token_hash: [u8; 32]) -> auth.LookupResult<Bearer> {
  owner = Accounts.whole().find_by_token<TokenOwner>("token_hash", token_hash) else return :unknown
  :found(Bearer { account: "{owner.id}", token_hash }, Int(owner.role))
}

// A token can be replaced while its request waits, so each write asks again in its transaction.
fn require_current_token(edit tx: Tx, caller: SignedIn<Bearer>) {
  token_hash = caller.id.token_hash else return
  own = Accounts.readable(caller.owner())
  if tx.one<Int>("select id from {own} where token_hash = {token_hash}") is none {
    fail error.new(401, "the token has been replaced")
  }
}

fn require_role(caller: SignedIn<Bearer>, role: Role) {
  if caller.role != Int(role) and caller.role != Int(Role.admin) { fail error.forbidden() }
}

// Someone who may see jobs and reports, and mute pairs of part types.
pub check Manager { by: SignedIn<Bearer> }

pub Manager is verbs.Caller<Bearer> {
  checks = ["manager"]
  role = Int(Role.manager)

  fn admit(take by: SignedIn<Bearer>, _given: (), edit _tx: verbs.NoDatabase) -> Manager {
    require_role(by, :manager)
    Manager { by }
  }
}

// Someone who may load the store's data.
pub check Loader { by: SignedIn<Bearer> }

pub Loader is verbs.Caller<Bearer> {
  checks = ["loader"]
  role = Int(Role.loader)

  fn admit(take by: SignedIn<Bearer>, _given: (), edit _tx: verbs.NoDatabase) -> Loader {
    require_role(by, :loader)
    Loader { by }
  }
}

// Shows that a transaction holds the one lock that every load takes. Nothing that it reads from
// then on can change before it commits.
pub check Turn {}

fn wait_for_turn(edit tx: Tx) -> Turn {
  _ = row.required(tx.one<Int>("select id from {LoadLock.rows()} for update"))
  Turn {}
}

// Loads queue here before they take a connection. If they all waited at the database's lock, they
// could use up the pool, and hold up every reminder until a long load was over.
pub locked port LoadQueue = semaphore.Semaphore

// Runs `load` in one transaction, once no other load is running on any copy of the server.
pub fn Loader.in_turn<R>(
  self,
  load: pure fn(Turn, edit Tx) -> R fails error.Error allowing marks.InTx,
) -> R {
  in_callers_turn(@by, load)
}

// A manager's change takes its turn as a load does, but can only write the mutes.
pub fn Manager.change_mutes<R: Owned>(
  self,
  change: pure fn(Writable<Mutes>, edit Tx) -> R fails error.Error allowing marks.InTx,
) -> R {
  in_callers_turn(@by, (_, tx) => change(Mutes.rows(), edit tx))
}

fn in_callers_turn<R>(
  caller: SignedIn<Bearer>,
  work: pure fn(Turn, edit Tx) -> R fails error.Error allowing marks.InTx,
) -> R {
  semaphore.with_permit(LoadQueue, () => db.transaction(tx => {
    turn = wait_for_turn(edit tx)
    require_current_token(edit tx, caller)
    work(turn, edit tx)
  })) catch tasks.CancelReason(_) {
    fail error.unavailable("other loads took too long")
  }
}

// The same for the server's own work, before it has any callers.
pub fn in_startup_turn(work: pure fn(Turn, edit Tx) fails error.Error allowing marks.InTx) {
  db.transaction(tx => {
    turn = wait_for_turn(edit tx)
    work(turn, edit tx)
  })
}

// Reports queue here before they take a connection, so that however many are asked for, they leave
// most of the pool to the counter and the tills.
pub locked port ReportQueue = semaphore.Semaphore

pub const max_reports_at_once = 4

// Runs `report` on one snapshot of the database, once there's room for it on this copy of the
// server.
pub fn Manager.in_report_queue<R>(self, report: marks.Snapshot<Tx, R>) -> R {
  semaphore.with_permit(ReportQueue, () => db.snapshot(report)) catch tasks.CancelReason(_) {
    fail error.unavailable("other reports took too long")
  }
}

// ## Tables

pub type Writable<T> = sql.Writable<T, sql.Everyone>

type LoadLock {}
LoadLock is tables.Shared { name = "load_lock" }

pub type Accounts {}

Accounts is tables.OfMember {
  name = "account"
  member_column = "id"
}

pub fn accounts(edit tx: Tx, admin: Staff<Bearer>) -> Writable<Accounts> {
  require_current_token(edit tx, http.caller_of_staff(admin))
  Accounts.whole().for_staff(admin)
}

pub type PartTypes {}
PartTypes is tables.Shared { name = "part_type" }
pub fn part_types() -> sql.Rows<PartTypes> { PartTypes.rows().read_only() }
pub fn Turn.part_types(self) -> Writable<PartTypes> { PartTypes.rows() }

pub type Parts {}
Parts is tables.Shared { name = "part" }
pub fn parts() -> sql.Rows<Parts> { Parts.rows().read_only() }
pub fn Turn.parts(self) -> Writable<Parts> { Parts.rows() }

pub type Fitments {}
Fitments is tables.Shared { name = "fitment" }
pub fn fitments() -> sql.Rows<Fitments> { Fitments.rows().read_only() }
pub fn Turn.fitments(self) -> Writable<Fitments> { Fitments.rows() }

pub type Receipts {}
Receipts is tables.Shared { name = "receipt" }
pub fn receipts() -> sql.Rows<Receipts> { Receipts.rows().read_only() }
pub fn Turn.receipts(self) -> Writable<Receipts> { Receipts.rows() }

pub type ReceiptLines {}
ReceiptLines is tables.Shared { name = "receipt_line" }
pub fn receipt_lines() -> sql.Rows<ReceiptLines> { ReceiptLines.rows().read_only() }
pub fn Turn.receipt_lines(self) -> Writable<ReceiptLines> { ReceiptLines.rows() }

pub type ReturnLines {}
ReturnLines is tables.Shared { name = "return_line" }
pub fn return_lines() -> sql.Rows<ReturnLines> { ReturnLines.rows().read_only() }
pub fn Turn.return_lines(self) -> Writable<ReturnLines> { ReturnLines.rows() }

pub type OutdatedReceipts {}
OutdatedReceipts is tables.Shared { name = "outdated_receipt" }
pub fn outdated_receipts() -> sql.Rows<OutdatedReceipts> { OutdatedReceipts.rows().read_only() }
pub fn Turn.outdated_receipts(self) -> Writable<OutdatedReceipts> { OutdatedReceipts.rows() }

pub type Exchanges {}
Exchanges is tables.Shared { name = "exchange" }
pub fn exchanges() -> sql.Rows<Exchanges> { Exchanges.rows().read_only() }
pub fn Turn.exchanges(self) -> Writable<Exchanges> { Exchanges.rows() }

pub type Jobs {}
Jobs is tables.Shared { name = "job" }
pub fn jobs() -> sql.Rows<Jobs> { Jobs.rows().read_only() }
pub fn Turn.jobs(self) -> Writable<Jobs> { Jobs.rows() }

pub type JobReceipts {}
JobReceipts is tables.Shared { name = "job_receipt" }
pub fn job_receipts() -> sql.Rows<JobReceipts> { JobReceipts.rows().read_only() }
pub fn Turn.job_receipts(self) -> Writable<JobReceipts> { JobReceipts.rows() }

pub type JobParts {}
JobParts is tables.Shared { name = "job_part" }
pub fn job_parts() -> sql.Rows<JobParts> { JobParts.rows().read_only() }
pub fn Turn.job_parts(self) -> Writable<JobParts> { JobParts.rows() }

pub type Pairs {}
Pairs is tables.Shared { name = "pair" }
pub fn pairs() -> sql.Rows<Pairs> { Pairs.rows().read_only() }
pub fn Turn.pairs(self) -> Writable<Pairs> { Pairs.rows() }

pub type JobTotal {}
JobTotal is tables.Shared { name = "job_total" }
pub fn job_total() -> sql.Rows<JobTotal> { JobTotal.rows().read_only() }
pub fn Turn.job_total(self) -> Writable<JobTotal> { JobTotal.rows() }

pub type Purchases {}
Purchases is tables.Shared { name = "purchase" }
pub fn purchases() -> sql.Rows<Purchases> { Purchases.rows().read_only() }
pub fn Turn.purchases(self) -> Writable<Purchases> { Purchases.rows() }

pub type Mutes {}
Mutes is tables.Shared { name = "mute" }
pub fn mutes() -> sql.Rows<Mutes> { Mutes.rows().read_only() }
