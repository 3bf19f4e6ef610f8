// What all stages share: the spacing, the margin and the frequencies in use.
import error
import server/db { Tx }
import server/http { SignedIn }
import server/row
import server/verbs { Verbs }
import ./access { ActingCoordinator, Coordinator, Login }
import ./spectrum { Limits, Site }
import ./turns

pub fn add_routes(edit router: http.Router<Login>) {
  router.query("GET /limits", show_limits)
  router.change("PUT /limits", set_limits)
}

pub fn load(edit tx: Tx) -> Site {
  // Other claims take this as the site, so it has to be all that was read.
  claim if succeeds {
    last load_limits returned limits
      and last access.all_carriers returned carriers
      and result == Site { limits, carriers }
  }

  claim if load_limits never failed and access.all_carriers never failed { succeeds }

  Site { limits: load_limits(edit tx), carriers: access.all_carriers(edit tx) }
}

fn load_limits(edit tx: Tx) -> Limits {
  row.required(tx.one<Limits>("select spacing_khz, margin_khz from {access.limits()}"))
}

fn show_limits(_: SignedIn<Login>, edit tx: Tx) -> Limits { load_limits(edit tx) }

fn set_limits(acting: ActingCoordinator, edit tx: Tx, limits: Limits) -> Limits {
  // Unless the database fails, limits are only refused if the active claims would break them.
  claim if save_limits(limits: limits) never called
      and turns.take_turn never failed
      and load never failed {
    last load returned current and not spectrum.is_clean(current.carriers, limits)
  }

  // The coordinator is told that they're set just when they were sent to be saved.
  claim if succeeds {
    last save_limits(_, _, saved) returned _ and saved == limits and result == limits
  }

  claim if save_limits returned _ { succeeds }

  turns.take_turn(edit tx)
  if Site { ..load(edit tx), limits }.find_misfit() is some(khz) {
    fail error.conflict("the claim at {khz} kHz would break those limits", code: "claims_conflict")
  }

  save_limits(edit tx, acting.coordinator, limits)
  limits
}

fn save_limits(edit tx: Tx, coordinator: Coordinator, limits: Limits) {
  tx.must_change("""
    update {access.limits_to_set(coordinator)}
    set spacing_khz = {limits.spacing_khz}, margin_khz = {limits.margin_khz}
    where is_only_row
    """)
}
