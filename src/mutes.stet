// The pairs of part types that managers have muted. They're kept apart from the jobs and their
// counts, and only consulted for an answer, so lifting one leaves no trace of it.
import error
import json { Json }
import sql { Row }
import server/db { Tx }
import server/http
import server/verbs { Verbs }
import ./access { Manager }
import ./inputs { Code }

pub fn add_routes(edit router: http.Router<access.Bearer>) {
  router.read("GET /mutes", list_mutes)
  router.write("POST /mutes", (manager: Manager, batch: Batch) => {
    manager.change_mutes((mutes, tx) => save_batch(mutes, edit tx, batch))
  })
}

// With no `part_type`, it mutes everything because of its type.
data Mute is Json, Row { because_of: Text, part_type: Text? }
data InForce is Json { mutes: List<Mute> }

fn list_mutes(_: Manager) -> InForce {
  mutes = db.all<Mute>("""
    select trigger as because_of, nullif(companion, trigger) as part_type from {access.mutes()}
    order by trigger collate "C", nullif(companion, trigger) collate "C" nulls first
    """)
  InForce { mutes }
}

data Change is Json { because_of: Code, part_type: Code?, muted: Bool = true }
data Batch is Json { mutes: List<Change> }
data Saved is Json { saved: Int }

// `because_of` is saved as the trigger, and `part_type` as the companion. A mute of everything is
// its type's pair with itself.
data MuteRow is Row { trigger: Text, companion: Text }

fn Change.row(self) -> MuteRow {
  MuteRow { trigger: @because_of, companion: @part_type else @because_of }
}

fn save_batch(mutes: access.Writable<access.Mutes>, edit tx: Tx, batch: Batch) -> Saved {
  refuse_self_pairs(batch.mutes)
  inputs.refuse_repeats("mutes", batch.mutes.map(change => (change.because_of, change.part_type)))
  refuse_unknown_types(edit tx, batch.mutes.map(change => change.row()))

  set = batch.mutes.filter(change => change.muted).map(change => change.row())
  lifted = batch.mutes.filter(change => not change.muted).map(change => change.row())
  _ = tx.insert_all(mutes, set, "(trigger, companion) do nothing")
  tx.execute("""
    delete from {mutes} where (trigger, companion) in (
      select * from unnest(
        {lifted.map(row => row.trigger)}::text[], {lifted.map(row => row.companion)}::text[]))
    """)
  Saved { saved: batch.mutes.size }
}

fn refuse_self_pairs(changes: [Change]) {
  if changes.find_where(change => change.part_type == change.because_of) is some(index) {
    same = error.bad_request("is the same as because_of", code: "paired_with_itself")
    fail error.with_field(same, "mutes[{index}].part_type")
  }
}

fn refuse_unknown_types(edit tx: Tx, rows: [MuteRow]) {
  (triggers, companions) = (rows.map(row => row.trigger), rows.map(row => row.companion))
  loaded: Set<Text> = Set.of(
    tx.all<Text>("select code from {access.part_types()} where code = any({triggers + companions})")
  )
  inputs.refuse_unknown("mutes", "because_of", triggers, loaded)
  inputs.refuse_unknown("mutes", "part_type", companions, loaded)
}
