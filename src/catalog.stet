// Loads the catalog. An item that's sent again replaces the earlier one.
import json { Json }
import sql { Row }
import server/db { Tx }
import server/http
import server/verbs { Verbs }
import ./access { Loader, Turn }
import ./inputs { Code, Name }
import ./learning

// Every load is keyed by the store's own codes, so it's safe to repeat without an idempotency key.
pub fn add_routes(edit router: http.Router<access.Bearer>) {
  router.write("POST /part-types", (loader: Loader, batch: PartTypeBatch) => {
    loader.in_turn((turn, tx) => load_part_types(turn, edit tx, batch))
  })

  router.write("POST /parts", (loader: Loader, batch: PartBatch) => {
    loader.in_turn((turn, tx) => load_parts(turn, edit tx, batch))
  })

  router.write("POST /fitments", (loader: Loader, batch: FitmentBatch) => {
    loader.in_turn((turn, tx) => load_fitments(turn, edit tx, batch))
  })
}

data Saved is Json { saved: Int }

data PartType is Json, Row { code: Code, name: Name }
data PartTypeBatch is Json { part_types: List<PartType> }

fn load_part_types(turn: Turn, edit tx: Tx, batch: PartTypeBatch) -> Saved {
  inputs.refuse_repeats("part_types", batch.part_types.map(part_type => part_type.code))
  _ = tx.insert_all(
    turn.part_types(),
    batch.part_types,
    "(code) do update set name = excluded.name",
  )
  Saved { saved: batch.part_types.size }
}

// A universal part, such as a hose clamp, fits any vehicle unless a fitment says that it doesn't.
data Part is Json, Row { sku: Code, part_type: Code, name: Name, is_universal: Bool = false }
data PartBatch is Json { parts: List<Part> }

fn load_parts(turn: Turn, edit tx: Tx, batch: PartBatch) -> Saved {
  inputs.refuse_repeats("parts", batch.parts.map(part => part.sku))
  types: List<Text> = batch.parts.map(part => part.part_type)
  loaded = tx.all<Text>("select code from {turn.part_types()} where code = any({types})")
  inputs.refuse_unknown("parts", "part_type", types, Set.of(loaded))

  affected = receipts_with_retyped_parts(edit tx, batch.parts)
  _ = tx.insert_all(turn.parts(), batch.parts, """
    (sku) do update
    set part_type = excluded.part_type, name = excluded.name, is_universal = excluded.is_universal
    """)
  learning.relearn(turn, edit tx, affected)
  Saved { saved: batch.parts.size }
}

// The ids of the receipts that sold a part whose type is about to change.
fn receipts_with_retyped_parts(edit tx: Tx, parts: [Part]) -> List<Text> {
  tx.all<Text>("""
    select id from {access.receipts()} where id in (
      select receipt_line.receipt_id
      from unnest({parts.map(part => part.sku)}::text[], {parts.map(part => part.part_type)}::text[])
        sent (sku, part_type)
      join {access.parts()} on part.sku = sent.sku and part.part_type <> sent.part_type
      join {access.receipt_lines()} on receipt_line.sku = part.sku)
    order by customer, sold_at
    """)
}

// Returns those of `skus` that are in the catalog.
pub fn loaded_skus(turn: Turn, edit tx: Tx, skus: [Text]) -> Set<Text> {
  Set.of(tx.all<Text>("select sku from {turn.parts()} where sku = any({skus})"))
}

// The last word on a SKU and a vehicle. It stands even if the part is universal.
data Fitment is Json, Row { sku: Code, vehicle: Code, fits: Bool = true }
data FitmentBatch is Json { fitments: List<Fitment> }

fn load_fitments(turn: Turn, edit tx: Tx, batch: FitmentBatch) -> Saved {
  inputs.refuse_repeats("fitments", batch.fitments.map(fitment => (fitment.sku, fitment.vehicle)))
  skus: List<Text> = batch.fitments.map(fitment => fitment.sku)
  inputs.refuse_unknown("fitments", "sku", skus, loaded_skus(turn, edit tx, skus))

  _ = tx.insert_all(
    turn.fitments(),
    batch.fitments,
    "(vehicle, sku) do update set fits = excluded.fits",
  )
  Saved { saved: batch.fitments.size }
}
