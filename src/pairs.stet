// Running counts of jobs, so that a reminder never has to read the history. Each ordered pair of
// part types has a row, and a type's pair with itself counts all of its jobs. This file writes
// them, and links.stet reads them.
import sql
import server/db { Tx }
import ./access { Turn }

// A job can have 2,500 pairs, so this many are counted between two reads.
const jobs_per_read = 200

// A load that changes more pairs than this saves them in parts, to bound its memory.
const max_unsaved_pairs = 250_000

const pairs_per_write = 10_000

// What to add to one row's counts. Each may be negative.
data Delta { jobs: Int = 0, came_back: Int = 0, alone: Int = 0 }

// What a load has yet to add to the saved counts. It's kept until the end, because a row gets
// slower to update each time in one transaction.
pub type Unsaved { by_trigger: Map<Text, Map<Text, Delta>> = Map(), total: Delta = Delta {} }

pub fn Unsaved.new() -> Unsaved { Unsaved {} }

// Call this once the jobs' rows are saved.
pub fn Unsaved.add_jobs(edit self, turn: Turn, edit tx: Tx, job_ids: [Text]) {
  @count_jobs(turn, edit tx, job_ids, 1)
}

// Call this before the jobs' rows are changed or deleted.
pub fn Unsaved.subtract_jobs(edit self, turn: Turn, edit tx: Tx, job_ids: [Text]) {
  @count_jobs(turn, edit tx, job_ids, -1)
}

// A repair's part types and their trips, as two arrays in the same order.
data Repair is sql.Row { types: List<Text>, trips: List<Int> }

fn Unsaved.count_jobs(edit self, turn: Turn, edit tx: Tx, job_ids: [Text], sign: Int) {
  for ids in job_ids.chunks(jobs_per_read) {
    repairs = tx.all<Repair>("""
      select parts.* from {access.jobs()} cross join lateral (
        select array_agg(part_type) as types, array_agg(trip) as trips
        from {access.job_parts()} where job_id = job.id group by job_id
      ) parts
      where id = any({ids}) and is_repair
      """)
    for repair in repairs { @count(repair, sign) }
    if @by_trigger.map((_, companions) => companions.size).sum() > max_unsaved_pairs {
      @save(turn, edit tx)
    }
  }
}

fn Unsaved.count(edit self, repair: Repair, sign: Int) {
  alone = if repair.types.size == 1 { sign } else { 0 }
  @total.jobs += sign
  @total.alone += alone
  for one, trigger in repair.types {
    edit companions = @by_trigger.get_or_insert(trigger, Map())
    for other, companion in repair.types {
      edit delta = companions.get_or_insert(companion, Delta {})
      delta.jobs += sign
      delta.alone += alone
      if repair.trips[other] > repair.trips[one] { delta.came_back += sign }
      if delta == Delta {} { _ = companions.swap_remove(companion) }
    }
  }
}

// Call this before the transaction ends.
pub fn Unsaved.save(edit self, turn: Turn, edit tx: Tx) {
  Unsaved { by_trigger, total } = replace(edit self, Unsaved {})
  if total != Delta {} {
    tx.execute(
      "update {turn.job_total()} set jobs = jobs + {total.jobs}, alone = alone + {total.alone}"
    )
  }

  // A trigger's pairs stay together, as they are in the table's index.
  var rows = List<PairRow>()
  for trigger, companions in by_trigger {
    for companion, delta in companions { rows.push(PairRow { trigger, companion, delta }) }
  }

  for some_rows in rows.chunks(pairs_per_write) { write_pairs(turn, edit tx, some_rows) }
}

data PairRow { trigger: Text, companion: Text, delta: Delta }

fn write_pairs(turn: Turn, edit tx: Tx, rows: [PairRow]) {
  // The sums are inserted, since a delta by itself may be negative, which the table refuses.
  tx.execute("""
    insert into {turn.pairs()} (trigger, companion, jobs, came_back, alone)
    select delta.trigger, delta.companion, delta.jobs + coalesce(saved.jobs, 0),
      delta.came_back + coalesce(saved.came_back, 0), delta.alone + coalesce(saved.alone, 0)
    from unnest(
      {rows.map(row => row.trigger)}::text[], {rows.map(row => row.companion)}::text[],
      {rows.map(row => row.delta.jobs)}::bigint[],
      {rows.map(row => row.delta.came_back)}::bigint[],
      {rows.map(row => row.delta.alone)}::bigint[]
    ) delta (trigger, companion, jobs, came_back, alone)
    left join {access.pairs()} saved
      on saved.trigger = delta.trigger and saved.companion = delta.companion
    on conflict (trigger, companion) do update
    set jobs = excluded.jobs, came_back = excluded.came_back, alone = excluded.alone
    """)
}
