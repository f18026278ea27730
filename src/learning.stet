// Keeps the saved jobs, counts and purchases in step with the receipts, in the transaction that
// changes those. They depend only on what has been loaded, and never on its order or its batches.
import sql { Row }
import server/db { Tx }
import ./access { Turn }
import ./exchanges
import ./history { Entry }
import ./jobs { Job }
import ./pairs
import ./purchases

// Beyond the 72 hours after a change, this many receipts are read at first for each changed one.
const first_look_ahead = 20

// And about this many are read at most, in all.
const max_read_ahead = 20_000

const receipts_per_batch = 1000

// Call this once in a transaction, after receipts are added, have parts returned, or have a part
// whose type has changed. If there are many, it's fastest with them in order of customer and time.
pub fn relearn(turn: Turn, edit tx: Tx, receipt_ids: [Text]) {
  // What's learned while a pair is muted is what would have been learned anyway.
  claim access.mutes never called

  var counts = pairs.Changes.new()
  for batch in Set.of(receipt_ids).keys().chunks(receipts_per_batch) {
    relearn_batch(turn, edit tx, edit counts, batch)
  }

  counts.save(turn, edit tx)
}

// A change can move all of its customer's later jobs, but seldom does. So it's followed a stretch
// at a time, for as long as it makes a difference.
fn relearn_batch(turn: Turn, edit tx: Tx, edit counts: pairs.Changes, receipt_ids: [Text]) {
  purchases.refresh(turn, edit tx, receipt_ids)

  var changed = Set.of(receipt_ids), look_ahead = first_look_ahead
  changed.add_all(exchanges.rematch(turn, edit tx, changed))
  while not changed.is_empty() {
    look_ahead = min(look_ahead, max_read_ahead.ceil_div(changed.size))
    changed = relearn_stretches(turn, edit tx, edit counts, changed, look_ahead)

    // A change that has come this far may well go much further.
    look_ahead *= 4
  }
}

// Regroups a stretch of each buyer's receipts from their first changed one. Returns the receipts to
// go on from.
fn relearn_stretches(
  turn: Turn,
  edit tx: Tx,
  edit counts: pairs.Changes,
  changed: Set<Text>,
  look_ahead: Int,
) -> Set<Text> {
  entries = history.entries(edit tx, receipts_in_reach(edit tx, changed.keys(), look_ahead))
  var left = changed.difference(Set.of(entries.map(entry => entry.sale.id)))
  var stale = List<Job>(), fresh = List<Job>()
  for stretch in entries.chunks_by(entry => buyer(entry.sale)) {
    first_changed = stretch.find_where(entry => changed.has(entry.sale.id))
      else panic("a buyer is only in reach through a changed receipt")
    (before, after) = (history.saved_jobs(stretch), regroup(stretch, first_changed))
    (removed, added) = (differing(before, after, changed), differing(after, before, changed))
    asked_for = look_ahead * stretch.count(entry => changed.has(entry.sale.id))
    if resume_from(stretch[first_changed..], asked_for, removed + added) is some(id) {
      left.add(id)
    }

    stale.append(removed)
    fresh.append(added)
  }

  counts.subtract_jobs(turn, edit tx, ids_of(stale))
  replace_jobs(turn, edit tx, stale, fresh)
  counts.add_jobs(turn, edit tx, ids_of(fresh))
  left
}

// A customer's stretch has all of each job that was open at their first changed receipt, and the
// next few receipts in the order of `history.entries`.
fn receipts_in_reach(edit tx: Tx, changed: [Text], look_ahead: Int) -> List<Text> {
  tx.all<Text>("""
    select id from {access.receipts()} where id = any({changed}) and customer is null
    union all
    select stretch.id from (
      select customer, min(sold_at) as changed_at, count(*) as changes
      from {access.receipts()} where id = any({changed}) group by customer
    ) earliest cross join lateral (
      (select id from {access.receipts()} where customer = earliest.customer
        and sold_at between earliest.changed_at - {jobs.window} and earliest.changed_at + {jobs.window})
      union all
      (select id from {access.receipts()} where customer = earliest.customer
        and sold_at > earliest.changed_at + {jobs.window}
        order by sold_at, id collate "C" limit earliest.changes * {look_ahead})
    ) stretch
    """)
}

// The id of a stretch's last receipt, if later ones may have to move. They can't unless one of the
// `altered` jobs is still open. `placed` is the stretch from its first changed receipt on, and has
// all the rest if fewer than `asked_for` were read ahead.
fn resume_from(placed: [Entry], asked_for: Int, altered: [Job]) -> Text? {
  (first, last) = (placed[0].sale, placed[placed.size - 1].sale)
  read_ahead = placed.count(entry => entry.sale.sold_at - first.sold_at > jobs.window)
  is_unsettled = altered.any(job => last.sold_at - job.started_at() <= jobs.window)
  if read_ahead >= asked_for and is_unsettled { last.id } else { none }
}

type Buyer = customer(Text) | walk_in(receipt_id: Text)

fn buyer(sale: jobs.Sale) -> Buyer {
  if sale.customer is some(customer) { :customer(customer) } else { :walk_in(sale.id) }
}

// The sales before a buyer's first changed one stay where they are, and the rest are placed afresh.
fn regroup(entries: [Entry], first_changed: Size) -> List<Job> {
  var grouped = history.saved_jobs(entries[..first_changed])
  for entry in entries[first_changed..] { jobs.place(edit grouped, entry.sale) }
  grouped
}

// The jobs among `these` that have a changed receipt, or that aren't among `those`.
fn differing(these: [Job], those: [Job], changed: Set<Text>) -> List<Job> {
  others: Map<Text, Job> = Map.of(those, job => (copy job.id(), job))
  these.filter(job => job.sales.any(sale => changed.has(sale.id)) or others.get(job.id()) != job)
}

fn ids_of(these: [Job]) -> List<Text> { these.map(job => copy job.id()) }

data JobRow is Row { id: Text, branch: Text, vehicle: Text?, started_at: Moment, is_repair: Bool }
data ReceiptRow is Row { job_id: Text, receipt_id: Text }
data PartRow is Row { job_id: Text, part_type: Text, trip: Int }

// A job belongs to the branch that made its first sale, since that's where a reminder was missed.
fn job_row(job: Job) -> JobRow {
  // The counts and the report go by this column, so what may be several cars' parts is in neither.
  claim if job.sales.count(sale => sale.vehicle is none) > 3 { not result.is_repair }
  claim result.is_repair == job.is_repair()

  JobRow {
    id: job.id(),
    branch: job.sales[0].branch,
    vehicle: job.vehicle,
    started_at: job.started_at(),
    is_repair: job.is_repair(),
  }
}

fn receipt_rows(job: Job) -> List<ReceiptRow> {
  job.sales.map(sale => ReceiptRow { job_id: job.id(), receipt_id: sale.id })
}

fn part_rows(job: Job, replaced: Map<Text, List<jobs.Sale>>) -> List<PartRow> {
  exchanged = job.sales.flat_map(sale => replaced.get(sale.id) else [])
  job.trips_by_type(exchanged)
    .map((part_type, trip) => PartRow { job_id: job.id(), part_type, trip })
}

data JobRows { headers: Set<JobRow>, members: Set<ReceiptRow>, parts: Set<PartRow> }

fn JobRows.without(self, other: JobRows) -> JobRows {
  JobRows {
    headers: @headers.difference(other.headers),
    members: @members.difference(other.members),
    parts: @parts.difference(other.parts),
  }
}

fn rows_for(edit tx: Tx, fresh: [Job]) -> JobRows {
  members = fresh.flat_map(receipt_rows)
  replaced = exchanges.replaced_by(edit tx, members.map(row => row.receipt_id))
  JobRows {
    headers: Set.of(fresh.map(job_row)),
    members: Set.of(members),
    parts: Set.of(fresh.flat_map(job => part_rows(job, replaced))),
  }
}

fn saved_rows(edit tx: Tx, job_ids: [Text]) -> JobRows {
  if job_ids.is_empty() {
    return JobRows { headers: Set(), members: Set(), parts: Set() }
  }

  JobRows {
    headers: Set.of(tx.all<JobRow>("select * from {access.jobs()} where id = any({job_ids})")),
    members: Set.of(
      tx.all<ReceiptRow>("select * from {access.job_receipts()} where job_id = any({job_ids})")
    ),
    parts: Set.of(
      tx.all<PartRow>("select * from {access.job_parts()} where job_id = any({job_ids})")
    ),
  }
}

// Most of a job that keeps its first receipt stays as it was, so only the rows that differ are
// written.
fn replace_jobs(turn: Turn, edit tx: Tx, stale: [Job], fresh: [Job]) {
  (stale_ids, fresh_ids) = (Set.of(ids_of(stale)), Set.of(ids_of(fresh)))
  tx.execute("delete from {turn.jobs()} where id = any({stale_ids.difference(fresh_ids).keys()})")

  before = saved_rows(edit tx, stale_ids.intersection(fresh_ids).keys())
  after = rows_for(edit tx, fresh)
  (removed, added) = (before.without(after), after.without(before))
  left_ids = removed.members.map(row => row.receipt_id)
  tx.execute("delete from {turn.job_receipts()} where receipt_id = any({left_ids})")
  (job_ids, types) = (removed.parts.map(row => row.job_id), removed.parts.map(row => row.part_type))
  tx.execute("""
    delete from {turn.job_parts()}
    where (job_id, part_type) in (select * from unnest({job_ids}::text[], {types}::text[]))
    """)

  // A job's branch and start are those of its first receipt, so they can't differ.
  _ = tx.insert_all(
    turn.jobs(),
    added.headers.keys(),
    "(id) do update set vehicle = excluded.vehicle, is_repair = excluded.is_repair",
  )
  _ = tx.insert_all(turn.job_receipts(), added.members.keys())
  _ = tx.insert_all(turn.job_parts(), added.parts.keys())
}
