// Keeps each exchanged receipt matched with its replacement, by the rule in jobs.stet. A match
// doesn't depend on how receipts are grouped, so the matches are brought up to date first.
import sql { Row }
import server/db { Tx }
import ./access { Turn }
import ./history
import ./jobs { Sale }

// This many returned receipts are compared with this many others at a time.
const max_compared = 500

data Exchange is Row { receipt_id: Text, replacement_id: Text }

// Matches afresh each returned receipt that's among `changed`, or that one of those could replace.
// Returns the replacements, past and present, whose jobs may now have other trips.
pub fn rematch(turn: Turn, edit tx: Tx, changed: Set<Text>) -> Set<Text> {
  returned_ids = tx.all<Text>("""
    select id from {receipts_near(changed.keys(), before: jobs.window)} near
    where (select bool_and(returned = quantity) from {access.receipt_lines()} where receipt_id = near.id)
    order by customer, sold_at
    """)
  var affected = Set<Text>()
  for ids in returned_ids.chunks(max_compared) {
    before =
      Set.of(tx.all<Exchange>("select * from {turn.exchanges()} where receipt_id = any({ids})"))
    after = find_exchanges(edit tx, ids)
    (stale, fresh) = (before.difference(after).keys(), after.difference(before).keys())
    tx.execute(
      "delete from {turn.exchanges()} where receipt_id = any({stale.map(each => each.receipt_id)})"
    )
    _ = tx.insert_all(turn.exchanges(), fresh)

    // A receipt can keep its replacement when one of its other parts gets a new type.
    retyped = after.keys().filter(each => changed.has(each.receipt_id))
    affected.extend((stale + fresh + retyped).map(each => each.replacement_id))
  }

  affected
}

fn find_exchanges(edit tx: Tx, returned_ids: [Text]) -> Set<Exchange> {
  later_ids = tx.all<Text>("""
    select id from {receipts_near(returned_ids, after: jobs.window)} near
    order by customer, sold_at, id collate "C"
    """)
  returned = history.sales(edit tx, returned_ids)
  var found = Map<Text, Exchange>()
  for ids in later_ids.chunks(max_compared) {
    later = history.sales(edit tx, ids)
    for sale in returned {
      if not found.has(sale.id) and sale.find_replacement(later) is some(index) {
        found[sale.id] = Exchange { receipt_id: sale.id, replacement_id: later[index].id }
      }
    }
  }

  Set.of(found.values())
}

data Nearby is Row { id: Text, customer: Text?, sold_at: Moment }

// The receipts of the same customers, from `before` each of `ids` until `after` it.
fn receipts_near(ids: [Text], before: Duration = 0s, after: Duration = 0s) -> sql.Rows<Nearby> {
  // A span begins no earlier than the last one ended, so that a busy week isn't read again for each
  // of its receipts. `offset 0` keeps Postgres from joining on all of a customer's history instead.
  """
    select distinct found.* from (
      select customer, sold_at, lag(sold_at) over (partition by customer order by sold_at) as previous
      from {access.receipts()} where id = any({ids}) group by customer, sold_at
    ) given cross join lateral (
      select id, customer, sold_at from {access.receipts()} where customer = given.customer
        and sold_at >= greatest(given.sold_at - {before}, given.previous + {after})
        and sold_at <= given.sold_at + {after}
      offset 0
    ) found
    """
}

// The exchanged sales that each of these receipts replaced, by its id.
pub fn replaced_by(edit tx: Tx, receipt_ids: [Text]) -> Map<Text, List<Sale>> {
  rows =
    tx.all<Exchange>("select * from {access.exchanges()} where replacement_id = any({receipt_ids})")
  if rows.is_empty() { return Map() }

  replacements: Map<Text, Text> = Map.of(rows, row => (row.receipt_id, row.replacement_id))
  history.sales(edit tx, replacements.keys()).group_by(sale => replacements[sale.id])
}
