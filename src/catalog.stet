// Loads the catalog. An item that's sent again replaces the earlier one.
import json { Json }
import sql { Row }
import server/db { Tx }
import server/http
import server/verbs { Verbs }
import ./access { Loader }
import ./inputs { Code, Name }

// Every load is keyed by the store's own codes, so it's safe to repeat without an idempotency key.
pub fn add_routes(edit router: http.Router<Text>) {
  router.change("POST /part-types", load_part_types, key: :ignored)
}

data Saved is Json { saved: Int }

data PartType is Json, Row { code: Code, name: Name }
data PartTypeBatch is Json { part_types: List<PartType> }

fn load_part_types(loader: Loader, edit tx: Tx, batch: PartTypeBatch) -> Saved {
  inputs.refuse_repeats("part_types", batch.part_types.map(part_type => part_type.code))
  turn = loader.wait_for_turn(edit tx)
  _ = tx.insert_all(
    turn.part_types(),
    batch.part_types,
    "(code) do update set name = excluded.name",
  )
  Saved { saved: batch.part_types.size }
}
