// Writes to the site queue for one lock, so that each is checked against all that came before it.
// This has the lock, and the settings that the queue needs.
import settings
import server/db { Database, Tx }
import ./racks

// Waits for the writes to the site that are ahead of this one, on any copy of the server, and makes
// later ones wait for the commit. Until then the claims and the limits stay as this transaction
// reads them, and no band is withdrawn. Postgres grants the lock in the order that it's asked for.
pub fn take_turn(edit tx: Tx) {
  _ = tx.one<Int>("select 1 from pg_advisory_xact_lock(hashtext(current_schema() || ' site'))")
}

// A write may be queued behind the largest rack of every busy engineer. Sixteen of those take most
// of a request's usual 30 s.
pub const max_wait = 2m

// Opens the database that DATABASE_URL names.
pub fn open_database() -> Database {
  // A write has to see what was saved while it waited, which a serializable transaction wouldn't.
  var opened = db.open_from_settings(db.all_read_committed())
  opened.acquire_timeout = max_wait

  // A write keeps its connection while it waits. This leaves some for reads behind 16 engineers.
  if settings.int("SQL_POOL", 1) is none { opened.set_max_connections(24) }

  // A write is only run again after a conflict that turns don't cover, as with another program's.
  // Those are rare, so spare tries cost nothing, but running out would fail a valid write. This is
  // simply far more than should ever be needed, where the library allows 10 to 16.
  opened.max_attempts = 100

  // The database hears nothing from a rack while it's being placed, in its turn.
  opened.idle_transaction_timeout = racks.max_placing_time
  opened
}
