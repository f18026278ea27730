import keys
import sql
import server/scenarios
import ./shop { afternoon, load, morning, receipt, tamper }

with scenarios
with Keys, keys.KeyChecks = shop.test_keys()

// Ann came back for a gasket, and Bo bought only a belt.
fn with_jobs(scene: fn()) {
  shop.with_unchecked_server(() => {
    shop.load_catalog()
    load("receipts", [
      receipt("a", "ann", morning, "pump-1"),
      receipt("b", "ann", afternoon, "gasket-1"),
      receipt("c", "bo", morning, "belt-1"),
    ])
    scene()
  })
}

const slips: List<(Sql, Mismatches)> = [
  ("update pair set jobs = 2 where trigger = 'pump'", Mismatches { pairs: 2 }),
  ("update pair set came_back = 0", Mismatches { pairs: 1 }),
  ("update pair set alone = 0", Mismatches { pairs: 1 }),
  ("delete from pair where trigger = 'belt'", Mismatches { pairs: 1 }),
  ("insert into pair values ('belt', 'pump', 1, 0, 0)", Mismatches { pairs: 1 }),
  ("update job_total set jobs = 3", Mismatches { total: 1 }),
  ("update job_total set alone = 0", Mismatches { total: 1 }),
  ("delete from job where id = 'c'", Mismatches { job_parts: 1, pairs: 1, total: 1 }),
  (
    "update part set part_type = 'hose' where sku = 'belt-1'",
    Mismatches { job_parts: 2, purchases: 2 },
  ),
  ("insert into receipt_line values ('c', 'hose-1', 1, 1)", Mismatches { returned: 1 }),
  (
    """
      with given as (insert into return_line values ('r', 'b', 'gasket-1', 1))
      update receipt_line set returned = 1 where sku = 'gasket-1'
      """,
    Mismatches { job_parts: 1, purchases: 1 },
  ),
  ("update purchase set customer = 'ann'", Mismatches { purchases: 1 }),
  ("update purchase set vehicle = 'f150'", Mismatches { purchases: 3 }),
  ("update purchase set sold_at = sold_at + interval '1s'", Mismatches { purchases: 3 }),
  ("update purchase set sku = 'belt-1'", Mismatches { purchases: 2 }),
  ("delete from purchase where receipt_id = 'c'", Mismatches { purchases: 1 }),
]

test "a recount finds each kind of slip" {
  (statement, expected) = slips[each(0..slips.size)]
  with_jobs(() => {
    tamper(statement) catch e { panic("{e}") }
    expect shop.recounted() == expected
  })
}

test "the server recounts when it starts, and again each day" {
  with_jobs(() => {
    scenarios.kill()
    since = scenarios.checkpoint()
    scenarios.start([])
    expect scenarios.becomes_true(1m, () => since.was_logged("the saved counts are right"))

    tamper("update pair set came_back = 0") catch e { panic("{e}") }
    expect not since.was_logged("WRONG")
    scenarios.wait(25h)
    expect since.was_logged("WRONG") and since.was_logged("pairs: 1")
  })
}

// Lets the next daily recount begin on a database that answers in this way.
fn begin_recount(database: scenarios.PeerResponse) -> scenarios.Checkpoint {
  scenarios.wait(23h)
  scenarios.set_peer("sql", database)
  since = scenarios.checkpoint()
  scenarios.wait(1h + 1s)
  since
}

fn recount_lines(since: scenarios.Checkpoint) -> List<Text> {
  since.log_lines().filter(line => line.contains("recount:"))
}

test "a recount that's cut short by SIGTERM logs nothing, and is done at the next start" {
  with_jobs(() => {
    since = begin_recount(:stall)
    scenarios.send_sigterm()
    expect recount_lines(since) == []

    scenarios.set_peer("sql", :ok)
    scenarios.start([])
    expect scenarios.becomes_true(1m, () => since.was_logged("recount: the saved counts are right"))
  })
}

test "a stop logs nothing about the recount, however far that has got" {
  replies = each(0..=20)
  with_jobs(() => {
    begun = begin_recount(:slow(2s))
    scenarios.wait(2s * replies)
    if replies == 20 {
      expect recount_lines(begun) == ["recount: the saved counts are right"]
    }

    stopping = scenarios.checkpoint()
    scenarios.send_sigterm()
    expect recount_lines(stopping) == []
    scenarios.set_peer("sql", :ok)
  })
}

test "a recount that the database fails says so" {
  failure: scenarios.PeerResponse = each(:down, :drop, :stall)
  with_jobs(() => {
    since = begin_recount(failure)
    expect scenarios.becomes_true(1h, () => since.was_logged("recount: couldn't finish"))
    scenarios.set_peer("sql", :ok)
  })
}
