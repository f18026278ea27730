stet 55 sha384:26ddffcae810c9e652173bd82c143449b901fbec22662ef3d37be99e9c436ea6b13803723d2f2c6d0cbd96cded67af8a

// All that this program may access. If its code needs more, stet check says what to add.
limits src/main.stet
  may listen on ($HOST or 127.0.0.1):($PORT or 8080)
  may connect to $DATABASE_URL

  // One file says which rows a statement can reach. Plain SQL can reach any (stet doc POSTGRES).
  only src/access may use server/tables
  nobody may use db.unchecked
  only src/upgrade may use src/access.in_startup_turn

  // The jobs and their counts have to change together, so each has one writer.
  only src/exchanges may use src/access.Turn.exchanges
  only src/pairs may use src/access.Turn.pairs, src/access.Turn.job_total
  only src/purchases may use src/access.Turn.purchases
  only src/learning may use src/pairs.Unsaved.new, src/exchanges.rematch, src/job_rows.replace
  only src/job_rows may use src/access.Turn.jobs, src/access.Turn.job_receipts, src/access.Turn.job_parts

  // Jobs are made from these tables, so whatever writes to one has to call `learning.relearn`.
  only src/catalog may use src/access.Turn.parts
  only src/receipts may use src/access.Turn.receipts
  only src/receipts, src/returns may use src/access.Turn.receipt_lines
