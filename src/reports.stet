// What managers see.
import error
import json { Json }
import sql { Row }
import time { Date }
import server/db { Tx }
import server/http
import server/verbs { Verbs }
import ./access { Manager }
import ./inputs { Code }
import ./job_rows { JobRow }
import ./links
import ./ranking { Candidate }
import ./ranking_spec

// A chain's report can have hundreds of thousands of parts, each with its causes. The priority
// keeps those that are waiting from taking all the room for long requests, which loads need too.
const report_limits = http.Options { time_limit: 5m, cpu: 5s, memory: 1 << 30, priority: :low }

pub fn add_routes(edit router: http.Router<access.Bearer>) {
  router.query("GET /job", show_job)
  router.with(report_limits, long => long.read("GET /forgotten", show_forgotten))
}

data JobQuery is http.Query { receipt: Code }

data JobPart is Json, Row { part_type: Text, trip: Int }

data JobView is Json {
  branch: Text,
  vehicle: Text?,
  started_at: Moment,
  is_repair: Bool,
  receipts: List<Text>,
  parts: List<JobPart>,
}

// Shows the job that a receipt was put in.
fn show_job(_: Manager, edit tx: Tx, query: JobQuery) -> JobView {
  job = error.found(tx.one<JobRow>("""
    select job.* from {access.jobs()} join {access.job_receipts()} on job_id = job.id
    where receipt_id = {query.receipt}
    """))
  receipts = tx.all<Text>("""
    select id from {access.receipts()} join {access.job_receipts()} on receipt_id = receipt.id
    where job_id = {job.id} order by sold_at, id
    """)
  parts = tx.all<JobPart>("""
    select part_type, trip from {access.job_parts()} where job_id = {job.id} order by trip, part_type
    """)
  JobView {
    branch: job.branch,
    vehicle: job.vehicle,
    started_at: job.started_at,
    is_repair: job.is_repair,
    receipts,
    parts,
  }
}

const max_receipts_shown = 3

type PerBranch = Int where 1 <= it <= 1000
type Order = forgotten | excess

// The dates are in UTC, and both are included.
data ForgottenQuery is http.Query {
  branch: Code?,
  from: Date?,
  to: Date?,
  order: Order = :forgotten,
  limit: PerBranch = 10,
}

data Elsewhere is Json { forgotten: Int, jobs: Int }

Elsewhere is Row {
  forgotten as "forgotten_elsewhere"
  jobs as "jobs_elsewhere"
}

// A trigger that a forgotten type was put down to, in `forgotten` jobs.
data Cause is Json { part_type: Text, name: Text, forgotten: Int, receipts: List<Text> }

// Of the branch's `jobs` with this type, it was forgotten in `forgotten`.
data ForgottenPart is Json, Row {
  part_type: Text,
  name: Text,
  forgotten: Int,
  jobs: Int,
  after: json.AsText<List<Cause>>,
  elsewhere: Elsewhere,
  excess: Int,
}

data ForgottenRow is Row { branch: Text, part: ForgottenPart }
data BranchReport is Json { branch: Text, parts: List<ForgottenPart> }
data ForgottenReport is Json { branches: List<BranchReport> }

// A type was forgotten if it was first bought on a later trip than one that calls for it.
fn show_forgotten(manager: Manager, query: ForgottenQuery) -> ForgottenReport {
  if query.from is some(first) and query.to is some(last) and last < first {
    fail error.with_field(error.bad_request("is before from"), "to")
  }

  rows = manager.in_report_queue(tx => explained_rows(edit tx, query))
  var branches = List<BranchReport>()
  for own in rows.chunks_by(row => row.branch) {
    branches.push(BranchReport { branch: own[0].branch, parts: own.map(row => row.part) })
  }

  ForgottenReport { branches }
}

// The report's rows, checked so that a slip in the SQL can be caught.
fn explained_rows(edit tx: Tx, query: ForgottenQuery) -> List<ForgottenRow> {
  claim if succeeds {
    every row in result {
      row.part.forgotten == row.part.after.value.sum(cause => cause.forgotten)
    }
  }

  // Nobody is blamed over a pair that's muted, or that only sells together by chance.
  claim if succeeds {
    any links.calls_with_comebacks(_) returned read_pairs {
      every row in result {
        every cause in row.part.after.value {
          any pair in read_pairs {
            pair.trigger == cause.part_type
              and pair.companion == row.part.part_type
              and ranking_spec.is_linked(pair.evidence)
              and not pair.is_muted
          }
        }
      }
    }
  }

  calls = by_companion(links.calls_with_comebacks(edit tx))
  rows = ranked_rows(edit tx, query, calls)
  if not rows.all(row => row.part.is_explained_by(calls)) {
    panic("the query puts each forgotten part down to one type that calls for it")
  }

  rows
}

fn ForgottenPart.is_explained_by(self, calls: Calls) -> Bool {
  @forgotten == @after.value.sum(cause => cause.forgotten)
    and @after.value.all(cause => has_call(calls, cause.part_type, @part_type))
}

// For each type, the types that call for it, and how many jobs it shares with each.
type Calls = Map<Text, Map<Text, Int>>

fn has_call(calls: Calls, trigger: Text, companion: Text) -> Bool {
  calls.get(companion) is some(callers) and callers.has(trigger)
}

fn by_companion(called_for: [Candidate]) -> Calls {
  claim every trigger: Text {
    every companion: Text {
      has_call(result, trigger, companion)
        == any pair in called_for { pair.trigger == trigger and pair.companion == companion }
    }
  }

  var calls: Calls = Map()
  for pair in called_for {
    calls.get_or_insert(pair.companion, Map())[pair.trigger] = pair.evidence.together
  }

  calls
}

fn ranked_rows(edit tx: Tx, query: ForgottenQuery, calls: Calls) -> List<ForgottenRow> {
  measure: sql.Fragment<Order> = match query.order {
    :forgotten => "forgotten"
    :excess => "excess"
  }

  tx.all<ForgottenRow>("""
    select branch, ranked.part_type, forgotten, jobs, after,
      forgotten_elsewhere, jobs_elsewhere, excess,
      (select name from {access.part_types()} where code = ranked.part_type) as name
    from (
      select *, row_number() over (partition by branch order by {measure} desc, part_type) as place
      from {comparisons(query, calls)} comparison where after is not null
    ) ranked
    where place <= {query.limit}
    order by branch, place
    """)
}

data Lapse is Row { job_id: Text, branch: Text, started_at: Moment, part_type: Text, cause: Text }

// Each type that was forgotten in one of the repairs, with the one type that it's put down to. The
// calls are looked up in JSON, since a join with a list that has no index can scan it for each row.
fn lapses(repairs: sql.Rows<access.Jobs>, calls: Calls) -> sql.Rows<Lapse> {
  """
    select distinct on (job.id, later.part_type)
      job.id as job_id, branch, started_at, later.part_type, earlier.part_type as cause
    from {repairs}
    join {access.job_parts()} later on later.job_id = job.id and later.trip > 1
    join {access.job_parts()} earlier on earlier.job_id = job.id and earlier.trip < later.trip
    cross join lateral (
      select ({json.AsText(calls)}::jsonb -> later.part_type -> earlier.part_type)::bigint as together
    ) called_for
    where together is not null
    order by job.id, later.part_type, together desc, earlier.part_type collate "C"
    """
}

data Tally is Row {
  branch: Text,
  part_type: Text,
  jobs: Int,
  forgotten: Int,
  after: json.AsText<List<Cause>>?,
}

// A row for each type that each branch sold. Its two kinds of count are stacked and not joined,
// since a join of them would have no index either.
fn tallies(repairs: sql.Rows<access.Jobs>, calls: Calls) -> sql.Rows<Tally> {
  """
    select branch, part_type, sum(jobs)::bigint as jobs, sum(forgotten)::bigint as forgotten,
      json_agg(
        json_build_object(
          'part_type', cause, 'forgotten', forgotten, 'receipts', receipts,
          'name', (select name from {access.part_types()} where code = counts.cause))
        order by forgotten desc, cause collate "C"
      ) filter (where cause is not null) as after
    from (
      select branch, part_type, 0 as jobs, count(*) as forgotten, cause,
        (array_agg(job_id order by started_at desc, job_id collate "C"))[:{max_receipts_shown}::int]
          as receipts
      from {lapses(repairs, calls)} lapse group by branch, part_type, cause
      union all
      select branch, part_type, count(*), 0, null, null
      from {repairs} join {access.job_parts()} on job_id = job.id group by branch, part_type
    ) counts
    group by branch, part_type
    """
}

data Comparison is Row { tally: Tally, elsewhere: Elsewhere, excess: Int }

// Every branch is counted, and compared with the rest, before the one that's asked for is picked.
fn comparisons(query: ForgottenQuery, calls: Calls) -> sql.Rows<Comparison> {
  all: sql.Rows<Comparison> = """
    select *,
      case when jobs_elsewhere = 0 then 0
        else forgotten - (jobs * forgotten_elsewhere + jobs_elsewhere - 1) / jobs_elsewhere
      end as excess
    from (
      select *, (sum(forgotten) over same_type)::bigint - forgotten as forgotten_elsewhere,
        (sum(jobs) over same_type)::bigint - jobs as jobs_elsewhere
      from {tallies(repairs_in_dates(query), calls)} tally
      window same_type as (partition by part_type)
    ) compared
    """
  if query.branch is some(branch) { all.where("branch = {branch}") } else { all }
}

// The dates are sent as moments, since Postgres won't read a date in the year 0000.
fn repairs_in_dates(query: ForgottenQuery) -> sql.Rows<access.Jobs> {
  var repairs = access.jobs().where("is_repair")
  if query.from is some(first) {
    repairs = repairs.where("started_at >= {first.start_of_day()}")
  }

  if query.to is some(last) {
    repairs = repairs.where("started_at < {last.start_of_day() + 24h}")
  }

  repairs
}
