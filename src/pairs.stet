// Running counts of jobs, so that a reminder never has to read the history. Each ordered pair of
// part types has a row, and a type's pair with itself counts all of its jobs.
import sql
import server/db { Tx }
import ./access { Turn }
import ./ranking { Candidate }

// A job can have 2,500 pairs, so this many are counted between two reads.
const jobs_per_read = 200

// A load that changes more pairs than this saves them in parts, to bound its memory.
const max_unsaved_pairs = 250_000

const pairs_per_write = 10_000

data Change { jobs: Int = 0, came_back: Int = 0, alone: Int = 0 }

// What a load has yet to add to the saved counts. It's kept until the end, because a row gets
// slower to update each time in one transaction.
pub type Changes { by_trigger: Map<Text, Map<Text, Change>> = Map(), total: Change = Change {} }

pub fn Changes.new() -> Changes { Changes {} }

// Call this once the jobs' rows are saved.
pub fn Changes.add_jobs(edit self, turn: Turn, edit tx: Tx, job_ids: [Text]) {
  @count_jobs(turn, edit tx, job_ids, 1)
}

// Call this before the jobs' rows are changed or deleted.
pub fn Changes.subtract_jobs(edit self, turn: Turn, edit tx: Tx, job_ids: [Text]) {
  @count_jobs(turn, edit tx, job_ids, -1)
}

// A repair's part types and their trips, as two arrays in the same order.
data Repair is sql.Row { types: List<Text>, trips: List<Int> }

fn Changes.count_jobs(edit self, turn: Turn, edit tx: Tx, job_ids: [Text], sign: Int) {
  for ids in job_ids.chunks(jobs_per_read) {
    repairs = tx.all<Repair>("""
      select parts.* from {access.jobs()} cross join lateral (
        select array_agg(part_type) as types, array_agg(trip) as trips
        from {access.job_parts()} where job_id = job.id group by job_id
      ) parts
      where id = any({ids}) and is_repair
      """)
    for repair in repairs { @count(repair, sign) }
    if @by_trigger.map((_, companions) => companions.size).sum() > max_unsaved_pairs {
      @save(turn, edit tx)
    }
  }
}

fn Changes.count(edit self, repair: Repair, sign: Int) {
  alone = if repair.types.size == 1 { sign } else { 0 }
  @total.jobs += sign
  @total.alone += alone
  for one, trigger in repair.types {
    edit companions = @by_trigger.get_or_insert(trigger, Map())
    for other, companion in repair.types {
      edit change = companions.get_or_insert(companion, Change {})
      change.jobs += sign
      change.alone += alone
      if repair.trips[other] > repair.trips[one] { change.came_back += sign }
      if change == Change {} { _ = companions.swap_remove(companion) }
    }
  }
}

// Call this before the transaction ends.
pub fn Changes.save(edit self, turn: Turn, edit tx: Tx) {
  Changes { by_trigger, total } = replace(edit self, Changes {})
  if total != Change {} {
    tx.execute(
      "update {turn.job_total()} set jobs = jobs + {total.jobs}, alone = alone + {total.alone}"
    )
  }

  // A trigger's pairs stay together, as they are in the table's index.
  var rows = List<PairChange>()
  for trigger, companions in by_trigger {
    for companion, change in companions { rows.push(PairChange { trigger, companion, change }) }
  }

  for some_rows in rows.chunks(pairs_per_write) { write_pairs(turn, edit tx, some_rows) }
}

data PairChange { trigger: Text, companion: Text, change: Change }

fn write_pairs(turn: Turn, edit tx: Tx, rows: [PairChange]) {
  // The sums are inserted, since a change by itself may be negative, which the table refuses.
  tx.execute("""
    insert into {turn.pairs()} (trigger, companion, jobs, came_back, alone)
    select change.trigger, change.companion, change.jobs + coalesce(saved.jobs, 0),
      change.came_back + coalesce(saved.came_back, 0), change.alone + coalesce(saved.alone, 0)
    from unnest(
      {rows.map(row => row.trigger)}::text[], {rows.map(row => row.companion)}::text[],
      {rows.map(row => row.change.jobs)}::bigint[],
      {rows.map(row => row.change.came_back)}::bigint[],
      {rows.map(row => row.change.alone)}::bigint[]
    ) change (trigger, companion, jobs, came_back, alone)
    left join {access.pairs()} saved
      on saved.trigger = change.trigger and saved.companion = change.companion
    on conflict (trigger, companion) do update
    set jobs = excluded.jobs, came_back = excluded.came_back, alone = excluded.alone
    """)
}

// The evidence for each type that has sold with one of `triggers`. Most pairs are too rare to be
// suggested, and those are left in the database.
pub fn candidates(edit tx: Tx, triggers: [Text]) -> List<Candidate> {
  tx.all<Candidate>("""
    select * from {possible_links()} candidate where trigger = any({triggers})
      and together * {ranking.comeback_weight} * 1000 >= {ranking.min_score} * trigger_jobs
    """)
}

const triggers_per_read = 100

// The pairs whose trigger calls for their companion, and has been bought on an earlier trip than
// it. A chain has far more pairs than links, so they're sifted a few triggers at a time.
pub fn calls_with_comebacks(edit tx: Tx) -> List<Candidate> {
  claim if succeeds {
    every pair in result { pair.evidence.is_linked() and not pair.is_muted }
  }

  types = tx.all<Text>("select trigger from {access.pairs()} where trigger = companion")
  var calls = List<Candidate>()
  for triggers in types.chunks(triggers_per_read) {
    found = tx.all<Candidate>("""
      select * from {possible_links()} candidate where trigger = any({triggers}) and came_back > 0
      """)
    calls.append(found.filter(pair => pair.is_called_for()))
  }

  calls
}

// The mutes are joined because a subquery looks so costly, when the statistics are out of date,
// that Postgres spends 150 ms compiling the statement for each reminder.
fn possible_links() -> sql.Rows<Candidate> {
  """
    select one.trigger, shared.companion, shared.jobs as together, shared.came_back,
      one.jobs as trigger_jobs, other.jobs as companion_jobs, job_total.jobs as all_jobs,
      one.alone as trigger_alone, other.alone as companion_alone, job_total.alone as all_alone,
      pair_mute.trigger is not null or type_mute.trigger is not null as is_muted
    from {access.pairs()} one
    join {access.pairs()} shared on shared.trigger = one.trigger
    join {access.pairs()} other
      on other.trigger = shared.companion and other.companion = shared.companion
    join {access.job_total()} on job_total.id = 1
    left join {access.mutes()} pair_mute
      on pair_mute.trigger = shared.trigger and pair_mute.companion = shared.companion
    left join {access.mutes()} type_mute
      on type_mute.trigger = one.trigger and type_mute.companion = one.trigger
    where one.companion = one.trigger
      and shared.companion <> shared.trigger and shared.jobs >= {ranking.min_together}
    """
}
