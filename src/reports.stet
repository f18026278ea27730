// What managers see.
import error
import json { Json }
import sql { Row }
import server/db { Tx }
import server/http
import server/verbs { Verbs }
import ./access { Manager }
import ./inputs { Code }

pub fn add_routes(edit router: http.Router<Text>) { router.query("GET /job", show_job) }

data JobQuery is http.Query { receipt: Code }

data JobHeader is Row {
  id: Text,
  branch: Text,
  vehicle: Text?,
  started_at: Moment,
  is_repair: Bool,
}

data JobPart is Json, Row { part_type: Text, trip: Int }

data JobView is Json {
  branch: Text,
  vehicle: Text?,
  started_at: Moment,
  is_repair: Bool,
  receipts: List<Text>,
  parts: List<JobPart>,
}

// Shows the job that a receipt was put in.
fn show_job(_: Manager, edit tx: Tx, query: JobQuery) -> JobView {
  job = error.found(tx.one<JobHeader>("""
    select job.* from {access.jobs()} join {access.job_receipts()} on job_id = job.id
    where receipt_id = {query.receipt}
    """))
  receipts = tx.all<Text>("""
    select id from {access.receipts()} join {access.job_receipts()} on receipt_id = receipt.id
    where job_id = {job.id} order by sold_at, id
    """)
  parts = tx.all<JobPart>("""
    select part_type, trip from {access.job_parts()} where job_id = {job.id} order by trip, part_type
    """)
  JobView {
    branch: job.branch,
    vehicle: job.vehicle,
    started_at: job.started_at,
    is_repair: job.is_repair,
    receipts,
    parts,
  }
}
