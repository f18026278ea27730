// Keeps the saved jobs, counts and purchases in step with the receipts, in the transaction that
// changes those. They depend only on what has been loaded, and never on its order or its batches.
// This file works out which jobs are stale, and the fresh ones that take their place.
import server/db { Tx }
import ./access { Turn }
import ./exchanges
import ./history { Entry }
import ./job_rows
import ./jobs { Job }
import ./pairs
import ./purchases

// Beyond the 72 hours after a change, this many receipts are read at first for each changed one.
const first_look_ahead = 20

// And about this many are read at most, in all.
const max_read_ahead = 20_000

const receipts_per_batch = 1000

// Call this once in a transaction, after receipts are added, have parts returned, or have a part
// whose type has changed. If there are many, it's fastest with them in order of customer and time.
pub fn relearn(turn: Turn, edit tx: Tx, receipt_ids: [Text]) {
  // What's learned while a pair is muted is what would have been learned anyway.
  claim access.mutes never called

  var counts = pairs.Unsaved.new()
  for batch in Set.of(receipt_ids).keys().chunks(receipts_per_batch) {
    relearn_batch(turn, edit tx, edit counts, batch)
  }

  counts.save(turn, edit tx)
}

// A change can move all of its customer's later jobs, but seldom does. So it's followed a stretch
// at a time, for as long as it makes a difference.
fn relearn_batch(turn: Turn, edit tx: Tx, edit counts: pairs.Unsaved, receipt_ids: [Text]) {
  purchases.refresh(turn, edit tx, receipt_ids)

  var changed = Set.of(receipt_ids), look_ahead = first_look_ahead
  changed.add_all(exchanges.rematch(turn, edit tx, changed))
  while not changed.is_empty() {
    look_ahead = min(look_ahead, max_read_ahead.ceil_div(changed.size))
    changed = relearn_stretches(turn, edit tx, edit counts, changed, look_ahead)

    // A change that has come this far may well go much further.
    look_ahead *= 4
  }
}

// Regroups a stretch of each buyer's receipts from their first changed one. Returns the receipts
// that are still to do.
fn relearn_stretches(
  turn: Turn,
  edit tx: Tx,
  edit counts: pairs.Unsaved,
  changed: Set<Text>,
  look_ahead: Int,
) -> Set<Text> {
  entries = history.entries(edit tx, receipts_in_reach(edit tx, changed.keys(), look_ahead))
  var still_to_do = changed.difference(Set.of(entries.map(entry => entry.sale.id)))
  var stale = List<Job>(), fresh = List<Job>()
  for stretch in entries.chunks_by(entry => buyer(entry.sale)) {
    first_changed = stretch.find_where(entry => changed.has(entry.sale.id))
      else panic("a buyer is only in reach through a changed receipt")
    (saved, regrouped) = (history.saved_jobs(stretch), regroup(stretch, first_changed))
    stale_here = differing(saved, regrouped, changed)
    fresh_here = differing(regrouped, saved, changed)

    // Later receipts can't move unless one of the altered jobs is still open.
    last = stretch[stretch.size - 1].sale
    if reached_limit(stretch[first_changed..], changed, look_ahead)
        and (stale_here + fresh_here).any(job => last.sold_at - job.started_at() <= jobs.window) {
      still_to_do.add(last.id)
    }

    stale.append(stale_here)
    fresh.append(fresh_here)
  }

  counts.subtract_jobs(turn, edit tx, jobs.ids_of(stale))
  job_rows.replace(turn, edit tx, stale, fresh)
  counts.add_jobs(turn, edit tx, jobs.ids_of(fresh))
  still_to_do
}

// A customer's stretch has all of each job that was open at their first changed receipt, and the
// next few receipts in the order of `history.entries`. `reached_limit` works out the same `limit`,
// so change them together.
fn receipts_in_reach(edit tx: Tx, changed: [Text], look_ahead: Int) -> List<Text> {
  tx.all<Text>("""
    select id from {access.receipts()} where id = any({changed}) and customer is null
    union all
    select stretch.id from (
      select customer, min(sold_at) as changed_at, count(*) as changes
      from {access.receipts()} where id = any({changed}) group by customer
    ) earliest cross join lateral (
      (select id from {access.receipts()} where customer = earliest.customer
        and sold_at between earliest.changed_at - {jobs.window} and earliest.changed_at + {jobs.window})
      union all
      (select id from {access.receipts()} where customer = earliest.customer
        and sold_at > earliest.changed_at + {jobs.window}
        order by sold_at, id collate "C" limit earliest.changes * {look_ahead})
    ) stretch
    """)
}

// Whether `receipts_in_reach` stopped at its `limit`, so that the customer may have later receipts.
// `placed` is their stretch from its first changed receipt on. If this took the limit for more than
// it is, those later receipts would never be regrouped.
fn reached_limit(placed: [Entry], changed: Set<Text>, look_ahead: Int) -> Bool {
  limit = placed.count(entry => changed.has(entry.sale.id)) * look_ahead
  placed.count(entry => entry.sale.sold_at - placed[0].sale.sold_at > jobs.window) >= limit
}

type Buyer = customer(Text) | walk_in(receipt_id: Text)

fn buyer(sale: jobs.Sale) -> Buyer {
  if sale.customer is some(customer) { :customer(customer) } else { :walk_in(sale.id) }
}

// The sales before a buyer's first changed one stay where they are, and the rest are placed afresh.
fn regroup(entries: [Entry], first_changed: Size) -> List<Job> {
  var grouped = history.saved_jobs(entries[..first_changed])
  for entry in entries[first_changed..] { jobs.place(edit grouped, entry.sale) }
  grouped
}

// The jobs among `these` that have a changed receipt, or that aren't among `those`.
fn differing(these: [Job], those: [Job], changed: Set<Text>) -> List<Job> {
  others: Map<Text, Job> = Map.of(those, job => (copy job.id(), job))
  these.filter(job => job.sales.any(sale => changed.has(sale.id)) or others.get(job.id()) != job)
}
