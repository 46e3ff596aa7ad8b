// Starts the real server for a scene, beside a new database, on a simulated network and clock. The
// clock starts on Monday 2027-03-01. The scenes are in scenes/, with a file for each subject.
import sql
import server/db { Schema }
import server/test_db

pub fn with_server(scene: fn()) { test_db.run(main, database.Migrations.steps, scene) }

pub fn with_server_in(zone: Str, scene: fn()) {
  test_db.run(main, database.Migrations.steps, settings: ["TIME_ZONE={zone}"], scene)
}

// The builds whose stored rows the server has to take over.
pub type Build =
  // It booked displays, but stored no key for an accession number, and could give the first admin
  // a token. Its database had no rule that a charge is exact.
  | before_number_keys

  // It deleted an entry of light instead of voiding it, and booked a week with no open hours.
  | before_voiding

  // It accepted blanks and ĳ in a name, and light under a short year. Its keys told ı from i.
  | before_stricter_names

  | current

fn Build.migrations(self) -> List<db.Step> {
  steps = database.Migrations.steps
  count = match self {
    :before_number_keys => 10     // up to display_within_allowance
    :before_voiding => 20         // up to first_admin_has_no_token
    :before_stricter_names => 33  // up to the drop of charge_only_falls
    :current => steps.size
  }

  steps[..count]
}

// Starts the server on a database in which that build has stored some rows. The server runs the
// later migrations itself.
pub fn with_rows_from(build: Build, inserts: [Sql], scene: fn()) {
  test_db.run(main, build.migrations(), inserts: inserts, scene)
}
