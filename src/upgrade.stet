// Brings history that an earlier release loaded under today's rules. A migration that changes the
// rules lists the receipts that it affects in `outdated_receipt`, and they're relearned here.
import server/db { Tx }
import ./access { Turn }
import ./learning

// Each batch is saved by itself, so this goes on from where it was stopped, and several copies of
// the server can share the work. With nothing to do, it doesn't wait for another copy's load.
pub fn relearn_outdated() {
  while db.one<Int>("select place from {access.outdated_receipts()} limit 1") is not none {
    access.in_startup_turn((turn, tx) => relearn_batch(turn, edit tx))
  }
}

fn relearn_batch(turn: Turn, edit tx: Tx) {
  outdated = turn.outdated_receipts()
  ids = tx.all<Text>("select id from {outdated} order by place limit 1000")
  learning.relearn(turn, edit tx, ids)
  tx.execute("delete from {outdated} where id = any({ids})")
}
