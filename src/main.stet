// The frequency desk: an HTTP service on Postgres where sound engineers claim frequencies for their
// wireless microphones. Any number of copies can share the database. NOTES.md has the rules that
// must always hold.

import cores
import keys
import settings
import system
import server/config
import server/db { Db }
import server/http
import ./access { Login, Role }
import ./accounts
import ./bands
import ./blockers
import ./claims
import ./database
import ./handovers
import ./racks
import ./retries
import ./site
import ./spectrum { Khz }
import ./stages
import ./turns

// ## One kind of save at a time

// A transaction saves single claims, racks or the limits, and never two of those kinds.
claim before claims.save_claim inside db.change {
  racks.save_rack never called and site.save_limits never called
}

claim before racks.save_rack inside db.change {
  claims.save_claim never called and site.save_limits never called
}

claim before site.save_limits inside db.change {
  claims.save_claim never called and racks.save_rack never called
}

// ## What guards each save

// The site was read during the transaction's turn, so no other write can have changed it since.
spec fn has_fresh_site() -> Bool {
  turns.take_turn returned _ and after turns.take_turn returned _ { site.load returned _ }
}

// The bands that were last read are this stage's, and were read during the turn. Each of the
// frequencies is in one of them.
spec fn has_bands_for(stage_id: Int, frequencies: [Khz]) -> Bool {
  turns.take_turn returned _
    and after turns.take_turn returned _ { bands.load returned _ }
    and last bands.load(_, viewer) returned approved
    and viewer.stage_id == stage_id
    and every khz in frequencies { spectrum.is_in_band(approved, khz) }
}

// A claim is only saved if it's in band, and keeps the site clean. Two can't rely on one read.
claim before claims.save_claim(_, engineer, khz) inside db.change {
  has_fresh_site()
    and after claims.save_claim returned _ { site.load returned _ }
    and has_bands_for(engineer.stage_id, [khz])
    and last site.load returned current
    and if spectrum.is_clean(current.carriers, current.limits) {
      spectrum.is_clean(current.carriers + [khz], current.limits)
    }
}

// The same goes for all of a rack's frequencies together, once the claims that it replaces are
// gone. Those are read during the turn too.
claim before racks.save_rack(_, engineer, rack, frequencies) inside db.change {
  has_fresh_site()
    and after racks.save_rack returned _ { site.load returned _ }
    and has_bands_for(engineer.stage_id, frequencies)
    and after turns.take_turn returned _ { racks.load_replaced returned _ }
    and last racks.load_replaced(_, viewer, ids) returned replaced
    and viewer.stage_id == engineer.stage_id
    and ids == rack.replaces
    and last site.load returned current
    and if spectrum.is_clean(current.carriers, current.limits) {
      spectrum.is_clean(current.without(replaced).carriers + frequencies, current.limits)
    }
}

// Limits are only saved if the carriers keep to them.
claim before site.save_limits(_, _, limits) inside db.change {
  has_fresh_site()
    and last site.load returned current
    and spectrum.is_clean(current.carriers, limits)
}

// A claim that was read during the turn is only handed to a stage that has a band for it, and to an
// engineer who was found on that stage's crew.
claim before handovers.save_handover(_, _, id, to) inside db.change {
  after turns.take_turn returned _ { handovers.load_claim returned _ }
    and last handovers.load_claim(_, _, loaded) returned held
    and loaded == id
    and has_bands_for(to.stage_id, [held.frequency_khz])
    and last access.hold_assignment(_, _, stage_id, engineer_id) returned true
    and stage_id == to.stage_id
    and engineer_id == to.engineer_id
}

// ## Who may write

// Nothing is written until the same transaction has found that the caller's token still stands.
claim before Db.write inside db.change { access.hold_token returned _ }

// Of the functions that write, no others can get a table in which to change the claims or the
// limits.
claim never uses access.claims_to_add_or_replace except [claims.save_claim, racks.save_rack]
claim never uses access.claims_to_release except [claims.release]
claim never uses access.claims_to_hand_over except [handovers.save_handover]
claim never uses access.limits_to_set except [site.save_limits]

// Only these functions write.
claim never uses Db.write except [
  accounts.add_account,
  accounts.replace_token,
  accounts.revoke_token,
  stages.create_stage,
  stages.assign,
  stages.unassign,
  bands.approve,
  bands.withdraw,
  site.save_limits,
  claims.save_claim,
  claims.release,
  racks.save_rack,
  handovers.save_handover,
]

// ## Starting up

fn add_routes(edit router: http.Router<Login>) {
  accounts.add_routes(edit router)
  stages.add_routes(edit router)
  bands.add_routes(edit router)
  site.add_routes(edit router)
  claims.add_routes(edit router)
  racks.add_routes(edit router)
  handovers.add_routes(edit router)
  blockers.add_routes(edit router)
  router.health("/healthz", () => true)
}

// HOSTS lists the names that the server answers to, and DATABASE_URL names the database.
pub fn main() {
  system.private_file_modes()  // so that this machine's other users can't read what it saves
  host = settings.host("HOST") else "127.0.0.1"
  port = settings.port("PORT") else 8080
  admin_token = Keys.get("ADMIN_TOKEN") else fail config.invalid("ADMIN_TOKEN", "it isn't set")
  if not keys.has_min_size(admin_token, 16) {
    fail config.invalid("ADMIN_TOKEN", "it's under 16 bytes, so it could be guessed")
  }

  http_config = http.Config {
    max_body: 65_536,
    staff_role: Int(Role.coordinator),
    time_limit: turns.max_wait,
  }

  // Check the settings first, since a migration can't be undone.
  http_config.validate(host)
  var opened = turns.open_database()
  opened.migrate<database.Migrations>()

  // Up to four cores serve requests. They share what's created above, and the database's
  // connections. Each has its own copy of anything that's created inside this call.
  cores.each(config.core_count(port), _ => {
    with Db = opened {
      http.serve(
        host,
        port,
        http_config,
        request => access.sign_in(request, admin_token),
        http.json_errors,
        add_routes,
        order: retries.FreshRetries {},
      )
    }
  })
}
