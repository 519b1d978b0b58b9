// Ways to make requests overlap.
import sql
import tasks
import server/db
import server/scenarios { Reply, set_peer, wait }
import server/test_db
import ./sending { director }

// Runs both at once on a slow database, where either can finish first. Returns their replies.
pub fn race(first: fn() -> Reply, second: fn() -> Reply) -> (Reply, Reply) {
  delays = each([0ms, 100ms], [0ms, 0ms], [20ms, 0ms], [50ms, 0ms], [100ms, 0ms])
  set_peer("sql", :slow(10ms))

  // Have the server open enough connections first, or the second request would be late by that.
  _ = tasks.map_index(2, _ => director().get("/partners"))
  replies = simulate(only: [], () => tasks.map_index(2, at => {
    wait(delays[at])
    if at == 0 { first() } else { second() }
  }))

  (replies[0], replies[1])
}

// Takes the lock before the scene begins, and keeps its transaction busy on a slow database for ten
// seconds. So a request that needs the lock stops partway, as if it had a lot to do.
pub fn while_stalled_by(lock: sql.Statement, scene: fn()) {
  set_peer("sql", :slow(20ms))
  until = Clock.now() + 10s
  _ = tasks.map_index(2, at => {
    if at == 1 {
      wait(500ms)
      return scene()
    }

    with db.Pool = db.new_pool(), db.Db = test_db.of_scene() {
      db.transaction(tx => {
        tx.execute(lock)
        while Clock.now() < until { _ = tx.one<Int>("select 1") }
      })
    }
  })
}
