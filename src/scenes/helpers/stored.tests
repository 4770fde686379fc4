// Reaches the scene's database behind the server's back. A `with` doesn't apply to a closure that's
// passed in, so each job here opens the database itself.
import sql
import server/db
import server/test_db
import ../../access
import ../../history { Day, History }
import ../../planning
import ../../stations
import ../../tubes

// Runs the statements in one transaction, and returns how many rows they changed.
pub fn run_together(statements: [sql.Statement]) -> Int {
  with db.Pool = db.new_pool(), db.Db = test_db.of_scene() {
    db.transaction(tx => {
      var changed = 0
      for statement in statements { changed += tx.execute_and_count(statement) }
      changed
    })
  }
}

pub fn run_sql(statement: sql.Statement) -> Int { run_together([statement]) }

pub fn stored_payments() -> Int { test_db.rows("select number from payment").size }

// Holds the first station's lock for some seconds, as a visit does that's backdated by years.
pub fn hold_lock() {
  with db.Pool = db.new_pool(), db.Db = test_db.of_scene() {
    db.transaction(tx => {
      _ = access.lock_station(edit tx, 1)
      for _ in 0..1000 { _ = tx.one<Int>("select 1") }
    })
  }
}

// The past days that the server would load for the first station, if it had these tubes.
pub fn replayed_history(now: [tubes.Tube]) -> History {
  with db.Pool = db.new_pool(), db.Db = test_db.of_scene() {
    db.snapshot(tx => {
      (station, settings) = (stations.find(edit tx, 1), planning.find(edit tx, 1))
      history.load(edit tx, station, settings, now)
    })
  }
}

pub fn replayed_days(now: [tubes.Tube]) -> List<Day> { replayed_history(now).weekdays }
