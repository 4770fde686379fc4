// Starts the real server beside an empty database, on a simulated network and clock. The tests that
// call it are in scenes/, a file for each subject, and what they share is in scenes/helpers/.
import server/db { Schema }
import server/test_db

pub const admin_token: Str = "the admin's token for tests"

pub fn with_server(scene: fn()) {
  test_db.run(main, database.Migrations.steps, settings: ["ADMIN_TOKEN={admin_token}"], scene)
}
