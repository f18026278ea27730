// What managers see.
import error
import json { Json }
import sql { Row }
import time { Date }
import server/db { Tx }
import server/http
import server/verbs { Verbs }
import ./access { Manager }
import ./inputs { Code }

pub fn add_routes(edit router: http.Router<access.Bearer>) {
  router.query("GET /job", show_job)
  router.query("GET /forgotten", show_forgotten)
}

data JobQuery is http.Query { receipt: Code }

data JobHeader is Row {
  id: Text,
  branch: Text,
  vehicle: Text?,
  started_at: Moment,
  is_repair: Bool,
}

data JobPart is Json, Row { part_type: Text, trip: Int }

data JobView is Json {
  branch: Text,
  vehicle: Text?,
  started_at: Moment,
  is_repair: Bool,
  receipts: List<Text>,
  parts: List<JobPart>,
}

// Shows the job that a receipt was put in.
fn show_job(_: Manager, edit tx: Tx, query: JobQuery) -> JobView {
  job = error.found(tx.one<JobHeader>("""
    select job.* from {access.jobs()} join {access.job_receipts()} on job_id = job.id
    where receipt_id = {query.receipt}
    """))
  receipts = tx.all<Text>("""
    select id from {access.receipts()} join {access.job_receipts()} on receipt_id = receipt.id
    where job_id = {job.id} order by sold_at, id
    """)
  parts = tx.all<JobPart>("""
    select part_type, trip from {access.job_parts()} where job_id = {job.id} order by trip, part_type
    """)
  JobView {
    branch: job.branch,
    vehicle: job.vehicle,
    started_at: job.started_at,
    is_repair: job.is_repair,
    receipts,
    parts,
  }
}

type PerBranch = Int where 1 <= it <= 1000

// The dates are in UTC, and both are included.
data ForgottenQuery is http.Query { branch: Code?, from: Date?, to: Date?, limit: PerBranch = 10 }

// Of the branch's `jobs` with this type, the customer came back for it in `forgotten`.
data ForgottenPart is Json, Row { part_type: Text, name: Text, forgotten: Int, jobs: Int }
data ForgottenRow is Row { branch: Text, part: ForgottenPart }
data BranchReport is Json { branch: Text, parts: List<ForgottenPart> }
data ForgottenReport is Json { branches: List<BranchReport> }

// Ranks each branch's part types by how often they were first bought on a later trip.
fn show_forgotten(_: Manager, edit tx: Tx, query: ForgottenQuery) -> ForgottenReport {
  if query.from is some(first) and query.to is some(last) and last < first {
    fail error.with_field(error.bad_request("is before from"), "to")
  }

  rows = tx.all<ForgottenRow>("""
    select branch, ranked.part_type, name, forgotten, jobs from (
      select branch, part_type, count(*) as jobs, count(*) filter (where trip > 1) as forgotten,
        row_number() over (
          partition by branch order by count(*) filter (where trip > 1) desc, part_type) as place
      from {repairs_asked_for(query)} join {access.job_parts()} on job_id = job.id
      group by branch, part_type
    ) ranked
    join {access.part_types()} on code = ranked.part_type
    where forgotten > 0 and place <= {query.limit}
    order by branch, place
    """)
  var branches = List<BranchReport>()
  for own in rows.chunks_by(row => row.branch) {
    branches.push(BranchReport { branch: own[0].branch, parts: own.map(row => row.part) })
  }

  ForgottenReport { branches }
}

fn repairs_asked_for(query: ForgottenQuery) -> sql.Rows<access.Jobs> {
  var repairs = access.jobs().where("is_repair")
  if query.branch is some(branch) { repairs = repairs.where("branch = {branch}") }
  if query.from is some(first) {
    repairs = repairs.where("started_at >= {first}::date::timestamp at time zone 'UTC'")
  }

  if query.to is some(last) {
    repairs = repairs.where("started_at < ({last}::date + 1)::timestamp at time zone 'UTC'")
  }

  repairs
}
