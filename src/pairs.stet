// Running counts of jobs, so that a reminder never has to read the history. Each ordered pair of
// part types has a row, and a type's pair with itself counts all of its jobs.
import server/db { Tx }
import ./access { Turn }

// Call this once the jobs' rows are saved.
pub fn add_jobs(turn: Turn, edit tx: Tx, job_ids: [Text]) { adjust(turn, edit tx, job_ids, 1) }

// Call this before the jobs' rows are deleted.
pub fn subtract_jobs(turn: Turn, edit tx: Tx, job_ids: [Text]) {
  adjust(turn, edit tx, job_ids, -1)
}

fn adjust(turn: Turn, edit tx: Tx, job_ids: [Text], sign: Int) {
  repairs = tx.all<Text>("select id from {access.jobs()} where id = any({job_ids}) and is_repair")
  if repairs.is_empty() { return }

  tx.execute("update {turn.job_total()} set jobs = jobs + {sign * repairs.size}")
  tx.execute("""
    insert into {turn.pairs()} (trigger, companion, jobs, came_back)
    select one.part_type, other.part_type, count(*), count(*) filter (where other.trip > one.trip)
    from {access.job_parts()} one join {access.job_parts()} other on other.job_id = one.job_id
    where one.job_id = any({repairs})
    group by one.part_type, other.part_type
    on conflict (trigger, companion) do update
    set jobs = pair.jobs + {sign} * excluded.jobs,
      came_back = pair.came_back + {sign} * excluded.came_back
    """)
}
