// The frequency desk: an HTTP service on Postgres where sound engineers claim frequencies for their
// wireless microphones. Any number of copies can share the database. NOTES.md has the rules that
// must always hold.

import cores
import keys
import settings
import system
import server/config
import server/db { Db }
import server/http
import ./access { Login, Role }
import ./accounts
import ./bands
import ./blockers
import ./claims
import ./database
import ./handovers
import ./racks
import ./retries
import ./site
import ./spectrum
import ./stages
import ./turns

// A claim is only saved if it's in one of the bands that the same transaction read for its stage.
claim before claims.save_claim(_, engineer, khz) inside db.change {
  last bands.load(_, asker) returned approved
    and asker.stage_id == engineer.stage_id
    and spectrum.is_in_band(approved, khz)
}

// It keeps the site clean, as that transaction read it.
claim before claims.save_claim(_, _, khz) inside db.change {
  last site.load returned current
    and if spectrum.is_clean(current.carriers, current.limits) {
      spectrum.is_clean(current.carriers + [khz], current.limits)
    }
}

// The same goes for all of a rack's frequencies together, once the claims that it replaces are
// gone.
claim before racks.save_rack(_, engineer, _, frequencies) inside db.change {
  last bands.load(_, asker) returned approved
    and asker.stage_id == engineer.stage_id
    and every khz in frequencies { spectrum.is_in_band(approved, khz) }
}

claim before racks.save_rack(_, engineer, rack, frequencies) inside db.change {
  last site.load returned current
    and last racks.load_replaced(_, asker, ids) returned replaced
    and asker.stage_id == engineer.stage_id
    and ids == rack.replaces
    and if spectrum.is_clean(current.carriers, current.limits) {
      spectrum.is_clean(current.without(replaced).carriers + frequencies, current.limits)
    }
}

// A claim is only handed to a stage that has a band for it, as that transaction read them, and to
// an engineer whom it found on that stage's crew.
claim before handovers.save_handover(_, _, id, to) inside db.change {
  last handovers.load_claim(_, _, loaded) returned held
    and loaded == id
    and last bands.load(_, viewer) returned approved
    and viewer.stage_id == to.stage_id
    and spectrum.is_in_band(approved, held.frequency_khz)
}

claim before handovers.save_handover(_, _, _, to) inside db.change {
  last access.hold_assignment(_, _, stage_id, engineer_id) returned true
    and stage_id == to.stage_id
    and engineer_id == to.engineer_id
}

// Limits are only saved if the carriers that the same transaction read keep to them.
claim before site.save_limits(_, _, limits) inside db.change {
  last site.load returned current and spectrum.is_clean(current.carriers, limits)
}

// What was read isn't stale, so two saves can't both rely on one read. A transaction adds claims or
// sets the limits, but not both, and it reads the site again between one claim and the next.
claim before claims.save_claim inside db.change {
  site.save_limits never called and after claims.save_claim returned _ { site.load returned _ }
}

claim before site.save_limits inside db.change { claims.save_claim never called }

// Nor does one that saves a rack set the limits or add a single claim, or rely on one read twice.
claim before racks.save_rack inside db.change {
  site.save_limits never called
    and claims.save_claim never called
    and after racks.save_rack returned _ { site.load returned _ }
}

claim before claims.save_claim inside db.change { racks.save_rack never called }
claim before site.save_limits inside db.change { racks.save_rack never called }

// No other write can have changed it either, since the transaction had taken its turn by then.
spec fn has_turn() -> Bool { turns.take_turn returned _ }

claim before claims.save_claim inside db.change {
  has_turn() and after turns.take_turn returned _ { site.load returned _ and bands.load returned _ }
}

claim before racks.save_rack inside db.change {
  has_turn() and after turns.take_turn returned _ {
    site.load returned _ and bands.load returned _ and racks.load_replaced returned _
  }
}

claim before site.save_limits inside db.change {
  has_turn() and after turns.take_turn returned _ { site.load returned _ }
}

claim before handovers.save_handover inside db.change {
  has_turn() and after turns.take_turn returned _ {
    handovers.load_claim returned _ and bands.load returned _
  }
}

// Nothing is written until the same transaction has found that the caller's token still stands.
claim before Db.write inside db.change { access.hold_token returned _ }

// Of the functions that write, no others can get a table in which to change the claims or the
// limits.
claim never uses access.claims_to_add_or_replace except [claims.save_claim, racks.save_rack]
claim never uses access.claims_to_release except [claims.release]
claim never uses access.claims_to_hand_over except [handovers.save_handover]
claim never uses access.limits_to_set except [site.save_limits]

// Only these functions write.
claim never uses Db.write except [
  accounts.add_account,
  accounts.replace_token,
  accounts.revoke_token,
  stages.create_stage,
  stages.assign,
  stages.unassign,
  bands.approve,
  bands.withdraw,
  site.save_limits,
  claims.save_claim,
  claims.release,
  racks.save_rack,
  handovers.save_handover,
]

fn add_routes(edit router: http.Router<Login>) {
  accounts.add_routes(edit router)
  stages.add_routes(edit router)
  bands.add_routes(edit router)
  site.add_routes(edit router)
  claims.add_routes(edit router)
  racks.add_routes(edit router)
  handovers.add_routes(edit router)
  blockers.add_routes(edit router)
  router.health("/healthz", () => true)
}

// HOSTS lists the names that the server answers to, and DATABASE_URL names the database.
pub fn main() {
  system.private_file_modes()  // so that this machine's other users can't read what it saves
  host = settings.host("HOST") else "127.0.0.1"
  port = settings.port("PORT") else 8080
  admin_token = Keys.get("ADMIN_TOKEN") else fail config.invalid("ADMIN_TOKEN", "it isn't set")
  if not keys.has_min_size(admin_token, 16) {
    fail config.invalid("ADMIN_TOKEN", "it's under 16 bytes, so it could be guessed")
  }

  http_config = http.Config {
    max_body: 65_536,
    staff_role: Int(Role.coordinator),
    time_limit: turns.max_wait,
  }

  // Check the settings first, since a migration can't be undone.
  http_config.validate(host)
  var opened = turns.open_database()
  opened.migrate<database.Migrations>()

  // Up to four cores serve requests. They share what's created above, and the database's
  // connections. Each has its own copy of anything that's created inside this call.
  cores.each(config.core_count(port), _ => {
    with Db = opened {
      http.serve(
        host,
        port,
        http_config,
        request => access.sign_in(request, admin_token),
        http.json_errors,
        add_routes,
        order: retries.FreshRetries {},
      )
    }
  })
}
