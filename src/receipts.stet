// Loads receipts. A batch is saved whole or not at all.
import json { Json }
import sql { Row }
import server/db { Tx }
import server/http
import server/verbs { Verbs }
import ./access { Loader, Turn }
import ./catalog
import ./documents { Lines, Loaded, SavedLines }
import ./inputs { Code }
import ./learning

pub fn add_routes(edit router: http.Router<access.Bearer>) {
  router.write("POST /receipts", (loader: Loader, batch: Batch) => {
    loader.in_turn((turn, tx) => load_receipts(turn, edit tx, batch))
  })
}

data NewReceipt is Json {
  id: Code,
  branch: Code,
  customer: Code?,
  vehicle: Code?,
  sold_at: Moment,
  lines: Lines,
}

type NewReceipts = List<NewReceipt> where it.size <= 1000
data Batch is Json { receipts: NewReceipts }

data Header is Row { id: Text, branch: Text, customer: Text?, vehicle: Text?, sold_at: Moment }
data LineRow is Row { receipt_id: Text, sku: Text, quantity: Int }
data SavedReceipt is Row { header: Header, lines: SavedLines }

fn NewReceipt.header(self) -> Header {
  Header { id: @id, branch: @branch, customer: @customer, vehicle: @vehicle, sold_at: @sold_at }
}

fn NewReceipt.line_rows(self) -> List<LineRow> {
  documents.units_of(@lines).map((sku, quantity) => LineRow { receipt_id: @id, sku, quantity })
}

fn NewReceipt.repeats(self, saved: SavedReceipt) -> Bool {
  @header() == saved.header and documents.units_of(@lines) == saved.lines.units()
}

fn load_receipts(turn: Turn, edit tx: Tx, batch: Batch) -> Loaded {
  inputs.refuse_repeats("receipts", batch.receipts.map(receipt => receipt.id))
  refuse_unknown_parts(turn, edit tx, batch.receipts)

  added = not_yet_saved(turn, edit tx, batch.receipts)
  _ = tx.insert_all(turn.receipts(), added.map(receipt => receipt.header()))
  _ = tx.insert_all(turn.receipt_lines(), added.flat_map(receipt => receipt.line_rows()))
  learning.relearn(turn, edit tx, added.map(receipt => receipt.id))
  Loaded { added: added.size, already_loaded: batch.receipts.size - added.size }
}

fn refuse_unknown_parts(turn: Turn, edit tx: Tx, receipts: [NewReceipt]) {
  loaded = catalog.loaded_skus(turn, edit tx, receipts.flat_map(receipt => receipt.skus()))
  for index, receipt in receipts {
    inputs.refuse_unknown("receipts[{index}].lines", "sku", receipt.skus(), loaded)
  }
}

fn NewReceipt.skus(self) -> List<Text> { @lines.map(line => line.sku) }

// Leaves out the receipts that were loaded before, and fails if one of those has changed.
fn not_yet_saved(turn: Turn, edit tx: Tx, receipts: [NewReceipt]) -> List<NewReceipt> {
  rows = tx.all<SavedReceipt>("""
    select receipt.*, lines.* from {turn.receipts()}, lateral (
      select array_agg(sku) as skus, array_agg(quantity) as quantities
      from {turn.receipt_lines()} where receipt_line.receipt_id = receipt.id group by receipt_id
    ) lines
    where receipt.id = any({receipts.map(receipt => receipt.id)})
    """)
  saved = Map.of(rows, row => (row.header.id, row))
  for index, receipt in receipts {
    if saved.get(receipt.id) is some(earlier) and not receipt.repeats(earlier) {
      fail documents.id_taken("receipts[{index}].id")
    }
  }

  receipts.filter(receipt => not saved.has(receipt.id))
}
