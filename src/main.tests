// Starts the real server beside a database, on a simulated network and clock. The tests that use it
// are in src/scenes/, with a file for each subject.
import sql
import server/db { Schema }
import server/test_db

pub fn with_server(scene: fn()) { test_db.run(main, database.Migrations.steps, scene) }

// How many of the migrations each earlier version of the server had.
pub table OldVersion     | migrations: Int {
  first_release          | 14
  before_closing         | 18
  before_moonlight_limit | 24
}

// Starts on a database in which that version has stored some rows, so the server has to upgrade it.
pub fn with_server_after(version: OldVersion, stored: Sql, scene: fn()) {
  test_db.run(main, database.Migrations.steps[..version.migrations], inserts: [stored], scene)
}
