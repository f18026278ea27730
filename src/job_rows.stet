// Saves jobs, as rows of the tables `job`, `job_receipt` and `job_part`.
import sql { Row }
import server/db { Tx }
import ./access { Turn }
import ./exchanges
import ./jobs { Job }

// Saves the `fresh` jobs in place of the `stale` ones. Most of a job that keeps its first receipt
// stays as it was, so only the rows that differ are written.
pub fn replace(turn: Turn, edit tx: Tx, stale: [Job], fresh: [Job]) {
  (stale_ids, fresh_ids) = (Set.of(jobs.ids_of(stale)), Set.of(jobs.ids_of(fresh)))

  // A job's other rows are deleted with it.
  tx.execute("delete from {turn.jobs()} where id = any({stale_ids.difference(fresh_ids).keys()})")

  saved = saved_rows(edit tx, stale_ids.intersection(fresh_ids).keys())
  wanted = wanted_rows(edit tx, fresh)
  delete_rows(turn, edit tx, saved.without(wanted))
  write_rows(turn, edit tx, wanted.without(saved))
}

pub data JobRow is Row {
  id: Text,
  branch: Text,
  vehicle: Text?,
  started_at: Moment,
  is_repair: Bool,
}

data ReceiptRow is Row { job_id: Text, receipt_id: Text }
data PartRow is Row { job_id: Text, part_type: Text, trip: Int }

// A job belongs to the branch that made its first sale, since that's where a reminder was missed.
fn job_row(job: Job) -> JobRow {
  // The counts and the report go by this column, so what may be several cars' parts is in neither.
  claim result.is_repair == job.is_repair()

  JobRow {
    id: job.id(),
    branch: job.sales[0].branch,
    vehicle: job.vehicle,
    started_at: job.started_at(),
    is_repair: job.is_repair(),
  }
}

fn receipt_rows(job: Job) -> List<ReceiptRow> {
  job.sales.map(sale => ReceiptRow { job_id: job.id(), receipt_id: sale.id })
}

fn part_rows(job: Job, replaced: Map<Text, List<jobs.Sale>>) -> List<PartRow> {
  exchanged = job.sales.flat_map(sale => replaced.get(sale.id) else [])
  job.trips_by_type(exchanged)
    .map((part_type, trip) => PartRow { job_id: job.id(), part_type, trip })
}

data Rows { jobs: Set<JobRow>, receipts: Set<ReceiptRow>, parts: Set<PartRow> }

fn Rows.without(self, other: Rows) -> Rows {
  Rows {
    jobs: @jobs.difference(other.jobs),
    receipts: @receipts.difference(other.receipts),
    parts: @parts.difference(other.parts),
  }
}

fn wanted_rows(edit tx: Tx, fresh: [Job]) -> Rows {
  receipts = fresh.flat_map(receipt_rows)
  replaced = exchanges.replaced_by(edit tx, receipts.map(row => row.receipt_id))
  Rows {
    jobs: Set.of(fresh.map(job_row)),
    receipts: Set.of(receipts),
    parts: Set.of(fresh.flat_map(job => part_rows(job, replaced))),
  }
}

fn saved_rows(edit tx: Tx, job_ids: [Text]) -> Rows {
  if job_ids.is_empty() { return Rows { jobs: Set(), receipts: Set(), parts: Set() } }

  Rows {
    jobs: Set.of(tx.all<JobRow>("select * from {access.jobs()} where id = any({job_ids})")),
    receipts: Set.of(
      tx.all<ReceiptRow>("select * from {access.job_receipts()} where job_id = any({job_ids})")
    ),
    parts: Set.of(
      tx.all<PartRow>("select * from {access.job_parts()} where job_id = any({job_ids})")
    ),
  }
}

// A row of `job` isn't deleted here, since `write_rows` updates it.
fn delete_rows(turn: Turn, edit tx: Tx, rows: Rows) {
  receipt_ids = rows.receipts.map(row => row.receipt_id)
  tx.execute("delete from {turn.job_receipts()} where receipt_id = any({receipt_ids})")
  (job_ids, types) = (rows.parts.map(row => row.job_id), rows.parts.map(row => row.part_type))
  tx.execute("""
    delete from {turn.job_parts()}
    where (job_id, part_type) in (select * from unnest({job_ids}::text[], {types}::text[]))
    """)
}

fn write_rows(turn: Turn, edit tx: Tx, rows: Rows) {
  // A job's branch and start are those of its first receipt, so they can't differ.
  _ = tx.insert_all(
    turn.jobs(),
    rows.jobs.keys(),
    "(id) do update set vehicle = excluded.vehicle, is_repair = excluded.is_repair",
  )
  _ = tx.insert_all(turn.job_receipts(), rows.receipts.keys())
  _ = tx.insert_all(turn.job_parts(), rows.parts.keys())
}
