// Keeps the saved jobs and their counts in step with the receipts, in the transaction that changes
// those. They depend only on what has been loaded, and never on its order or its batches.
import sql { Row }
import server/db { Tx }
import ./access { Turn }
import ./history { Entry }
import ./jobs { Job }
import ./pairs

// Call this after receipts are added, have parts returned, or have a part whose type has changed.
pub fn relearn(turn: Turn, edit tx: Tx, receipt_ids: [Text]) {
  changed = Set.of(receipt_ids)
  entries = history.entries(edit tx, receipts_in_reach(edit tx, receipt_ids))
  var stale = List<Job>(), fresh = List<Job>()
  for own in entries.chunks_by(entry => buyer(entry.sale)) {
    (before, after) = (history.saved_jobs(own), regroup(own, changed))
    stale.append(differing(before, after, changed))
    fresh.append(differing(after, before, changed))
  }

  remove_jobs(turn, edit tx, stale)
  save_jobs(turn, edit tx, fresh)
}

// A changed receipt can join a job that was open at its time, and can move the start of each of its
// customer's later jobs.
fn receipts_in_reach(edit tx: Tx, changed: [Text]) -> List<Text> {
  tx.all<Text>("""
    select id from {access.receipts()} where id = any({changed}) and customer is null
    union all
    select id from {access.receipts()} join (
      select customer, min(sold_at) as changed_at
      from {access.receipts()} where id = any({changed}) group by customer
    ) earliest using (customer)
    where sold_at >= changed_at - {jobs.window}
    """)
}

type Buyer = customer(Text) | walk_in(receipt_id: Text)

fn buyer(sale: jobs.Sale) -> Buyer {
  if sale.customer is some(customer) { :customer(customer) } else { :walk_in(sale.id) }
}

// The sales before a buyer's first changed one stay where they are, and the rest are placed afresh.
fn regroup(entries: [Entry], changed: Set<Text>) -> List<Job> {
  first_changed = entries.find_where(entry => changed.has(entry.sale.id))
    else panic("a buyer is only in reach through a changed receipt")
  var grouped = history.saved_jobs(entries[..first_changed])
  for entry in entries[first_changed..] { jobs.place(edit grouped, entry.sale) }
  grouped
}

// The jobs among `these` that have a changed receipt, or that aren't among `those`.
fn differing(these: [Job], those: [Job], changed: Set<Text>) -> List<Job> {
  others: Map<Text, Job> = Map.of(those, job => (copy job.id(), job))
  these.filter(job => job.sales.any(sale => changed.has(sale.id)) or others.get(job.id()) != job)
}

fn remove_jobs(turn: Turn, edit tx: Tx, stale: [Job]) {
  ids = stale.map(job => copy job.id())
  pairs.subtract_jobs(turn, edit tx, ids)
  tx.execute("delete from {turn.jobs()} where id = any({ids})")
}

data JobRow is Row { id: Text, branch: Text, vehicle: Text?, started_at: Moment, is_repair: Bool }
data ReceiptRow is Row { job_id: Text, receipt_id: Text }
data PartRow is Row { job_id: Text, part_type: Text, trip: Int }

// A job belongs to the branch that made its first sale, since that's where a reminder was missed.
fn job_row(job: Job) -> JobRow {
  JobRow {
    id: job.id(),
    branch: job.sales[0].branch,
    vehicle: job.vehicle,
    started_at: job.started_at(),
    is_repair: job.is_repair(),
  }
}

fn receipt_rows(job: Job) -> List<ReceiptRow> {
  job.sales.map(sale => ReceiptRow { job_id: job.id(), receipt_id: sale.id })
}

fn part_rows(job: Job) -> List<PartRow> {
  job.trips_by_type().map((part_type, trip) => PartRow { job_id: job.id(), part_type, trip })
}

fn save_jobs(turn: Turn, edit tx: Tx, fresh: [Job]) {
  _ = tx.insert_all(turn.jobs(), fresh.map(job_row))
  _ = tx.insert_all(turn.job_receipts(), fresh.flat_map(receipt_rows))
  _ = tx.insert_all(turn.job_parts(), fresh.flat_map(part_rows))
  pairs.add_jobs(turn, edit tx, fresh.map(job => copy job.id()))
}
