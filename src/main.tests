// Starts the real server beside a database of its own, on a simulated network and clock. The tests
// that use this are in scenes/, with a file for each subject.
import sql
import server/db { Schema }
import server/test_db

pub fn with_server(scene: fn()) { test_db.run(main, database.Migrations.steps, scene) }

// The builds whose databases this one has to open, by how many migrations each had run. The second
// took answers, but had neither summaries nor corrections.
pub table OldBuild   | migrations: Size {
  before_assignments | 7
  before_summaries   | 9
  before_revisions   | 11
}

// Runs a scene on a database in which that build had stored these rows.
pub fn with_data_from(build: OldBuild, stored: Sql, scene: fn()) {
  test_db.run(main, database.Migrations.steps[..build.migrations], inserts: [stored], scene)
}
