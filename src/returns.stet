// Loads returns, each against the receipt that sold its parts. A batch is saved whole or not at
// all.
import error
import json { Json }
import sql { Row }
import server/db { Tx }
import server/http
import server/verbs { Verbs }
import ./access { Loader, Turn }
import ./documents { Lines, Loaded, SavedLines }
import ./inputs { Code }
import ./learning

pub fn add_routes(edit router: http.Router<access.Bearer>) {
  router.write("POST /returns", (loader: Loader, batch: Batch) => {
    loader.in_turn((turn, tx) => load_returns(turn, edit tx, batch))
  })
}

data NewReturn is Json { id: Code, receipt: Code, lines: Lines }
type NewReturns = List<NewReturn> where it.size <= 1000
data Batch is Json { returns: NewReturns }

data LineRow is Row { return_id: Text, receipt_id: Text, sku: Text, quantity: Int }
data SavedReturn is Row { return_id: Text, receipt_id: Text, lines: SavedLines }
data SoldLine is Row { receipt_id: Text, sku: Text, quantity: Int, returned: Int }

fn NewReturn.line_rows(self) -> List<LineRow> {
  documents.units_of(@lines)
    .map((sku, quantity) => LineRow { return_id: @id, receipt_id: @receipt, sku, quantity })
}

fn NewReturn.repeats(self, saved: SavedReturn) -> Bool {
  @receipt == saved.receipt_id and documents.units_of(@lines) == saved.lines.units()
}

fn load_returns(turn: Turn, edit tx: Tx, batch: Batch) -> Loaded {
  inputs.refuse_repeats("returns", batch.returns.map(item => item.id))
  saved = saved_returns(turn, edit tx, batch.returns.map(item => item.id))
  var sold = sold_lines(turn, edit tx, batch.returns.flat_map(item => item.line_rows()))

  var added = List<LineRow>()
  for index, item in batch.returns {
    if saved.get(item.id) is some(earlier) {
      if not item.repeats(earlier) { fail documents.id_taken("returns[{index}].id") }
    } else {
      mark_returned(edit sold, item, "returns[{index}]")
      added.append(item.line_rows())
    }
  }

  _ = tx.insert_all(turn.return_lines(), added)
  _ = tx.insert_all(
    turn.receipt_lines(),
    sold.values(),
    "(receipt_id, sku) do update set returned = excluded.returned",
  )
  learning.relearn(turn, edit tx, added.map(line => line.receipt_id))
  Loaded { added: batch.returns.size - saved.size, already_loaded: saved.size }
}

// Receipts' lines, by the receipt's id and the SKU.
type SoldLines = Map<(Text, Text), SoldLine>

fn mark_returned(edit sold: SoldLines, item: NewReturn, field: Str) {
  for index, line in item.lines {
    line_field = "{field}.lines[{index}]"
    edit sold_line = sold.get((item.receipt, line.sku)) else {
      unsold =
        error.new(422, "isn't on that receipt, or the receipt hasn't been loaded", code: "not_sold")
      fail error.with_field(unsold, line_field)
    }

    if line.quantity > sold_line.quantity - sold_line.returned {
      excess = error.conflict("returns more than the customer still has", code: "over_returned")
      fail error.with_field(excess, line_field)
    }

    sold_line.returned += line.quantity
  }
}

fn saved_returns(turn: Turn, edit tx: Tx, ids: [Text]) -> Map<Text, SavedReturn> {
  rows = tx.all<SavedReturn>("""
    select return_id, receipt_id, array_agg(sku) as skus, array_agg(quantity) as quantities
    from {turn.return_lines()} where return_id = any({ids}) group by return_id, receipt_id
    """)
  Map.of(rows, row => (row.return_id, row))
}

fn sold_lines(turn: Turn, edit tx: Tx, returned: [LineRow]) -> SoldLines {
  rows = tx.all<SoldLine>("""
    select * from {turn.receipt_lines()} where (receipt_id, sku) in (select * from unnest(
      {returned.map(line => line.receipt_id)}::text[], {returned.map(line => line.sku)}::text[]))
    """)
  Map.of(rows, row => ((row.receipt_id, row.sku), row))
}
