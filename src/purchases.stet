// What each customer has kept for each vehicle, so that a reminder can find their last part of a
// type without reading their history. A receipt has a row for each type, with its first kept SKU.
import sql { Row }
import server/db { Tx }
import ./access { Turn }

// Replaces these receipts' rows, by what's kept from them now and the types that their parts have.
pub fn refresh(turn: Turn, edit tx: Tx, receipt_ids: [Text]) {
  tx.execute("delete from {turn.purchases()} where receipt_id = any({receipt_ids})")

  // Each line looks up its own part. Given a join, a database that has no statistics yet reads the
  // whole catalog for each receipt.
  tx.execute("""
    insert into {turn.purchases()} (receipt_id, customer, vehicle, sold_at, part_type, sku)
    select id, customer, vehicle, sold_at, kept.part_type, kept.sku
    from {access.receipts()} cross join lateral (
      select (select part_type from {access.parts()} where part.sku = receipt_line.sku),
        min(sku collate "C") as sku
      from {access.receipt_lines()}
      where receipt_line.receipt_id = receipt.id and returned < quantity group by 1
    ) kept
    where id = any({receipt_ids}) and customer is not null and vehicle is not null
    """)
}

// A purchase says whose it is, so that a slip in the SQL can be caught.
pub data Purchase is Row { customer: Text, vehicle: Text, sku: Text, sold_at: Moment }

pub fn latest(
  edit tx: Tx,
  customer: Text,
  vehicle: Text,
  part_type: Text,
  now: Moment,
) -> Purchase? {
  claim if succeeds and result is some(found) {
    found.customer == customer and found.vehicle == vehicle and found.sold_at <= now
  }

  // The order is that of the index `latest_purchases`, so only one row is read.
  purchase = try tx.one<Purchase>("""
    select customer, vehicle, sku, sold_at from {access.purchases()}
    where customer = {customer} and vehicle = {vehicle} and part_type = {part_type}
      and sold_at <= {now}
    order by sold_at desc, sku collate "C" limit 1
    """)
  if purchase.customer != customer or purchase.vehicle != vehicle or purchase.sold_at > now {
    panic("the query finds only this customer's past purchases for this vehicle")
  }

  purchase
}
