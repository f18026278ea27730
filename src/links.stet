// Reads the counts that pairs.stet keeps, and the mutes, as candidates for ranking.stet to judge.
import sql
import server/db { Tx }
import ./access
import ./ranking { Candidate }
import ./ranking_spec

// The evidence for each type that has sold with one of `triggers`. Most pairs are too rare to be
// suggested, and those are left in the database.
pub fn candidates(edit tx: Tx, triggers: [Text]) -> List<Candidate> {
  tx.all<Candidate>("""
    select * from {possible_links()} candidate where trigger = any({triggers})
      and together * {ranking.comeback_weight} * 1000 >= {ranking.min_score} * trigger_jobs
    """)
}

const triggers_per_read = 100

// The pairs whose trigger calls for their companion, and has been bought on an earlier trip than
// it. A chain has far more pairs than links, so they're sifted a few triggers at a time.
pub fn calls_with_comebacks(edit tx: Tx) -> List<Candidate> {
  claim if succeeds {
    every pair in result { ranking_spec.is_called_for(pair) }
  }

  types = tx.all<Text>("select trigger from {access.pairs()} where trigger = companion")
  var calls = List<Candidate>()
  for triggers in types.chunks(triggers_per_read) {
    found = tx.all<Candidate>("""
      select * from {possible_links()} candidate where trigger = any({triggers}) and came_back > 0
      """)
    calls.append(found.filter(pair => pair.is_called_for()))
  }

  calls
}

// The mutes are joined because a subquery looks so costly, when the statistics are out of date,
// that Postgres spends 150 ms compiling the statement for each reminder.
fn possible_links() -> sql.Rows<Candidate> {
  """
    select one.trigger, shared.companion, shared.jobs as together, shared.came_back,
      one.jobs as trigger_jobs, other.jobs as companion_jobs, job_total.jobs as all_jobs,
      one.alone as trigger_alone, other.alone as companion_alone, job_total.alone as all_alone,
      pair_mute.trigger is not null or type_mute.trigger is not null as is_muted
    from {access.pairs()} one
    join {access.pairs()} shared on shared.trigger = one.trigger
    join {access.pairs()} other
      on other.trigger = shared.companion and other.companion = shared.companion
    join {access.job_total()} on job_total.id = 1
    left join {access.mutes()} pair_mute
      on pair_mute.trigger = shared.trigger and pair_mute.companion = shared.companion
    left join {access.mutes()} type_mute
      on type_mute.trigger = one.trigger and type_mute.companion = one.trigger
    where one.companion = one.trigger
      and shared.companion <> shared.trigger and shared.jobs >= {ranking.min_together}
    """
}
