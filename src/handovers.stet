// A coordinator hands a claim over to another stage, or to another engineer.
import error
import json { Json }
import server/db { Db, Tx }
import server/http
import server/row
import server/verbs { Verbs }
import ./access { ActingCoordinator, Coordinator, Login }
import ./accounts { Account }
import ./bands
import ./claims { Claim }
import ./spectrum
import ./stages
import ./turns

pub fn add_routes(edit router: http.Router<Login>) {
  router.change("POST /claims/:id/handover", hand_over)
}

data Successor is Json { stage_id: Int, engineer_id: Int }

// The frequencies in use stay as they are, so the site needs no check of its spacing or phantoms.
fn hand_over(acting: ActingCoordinator, edit tx: Tx, id: Int, to: Successor) -> Claim {
  // The claim that was asked for is handed to whom it was asked for.
  claim before load_claim(_, _, loaded) { loaded == id }
  claim before save_handover(_, _, saved, successor) { saved == id and successor == to }

  // The coordinator is shown what was saved, or else a claim that was already where they wanted it.
  claim if save_handover returned _ { succeeds }
  claim if succeeds and save_handover called {
    last save_handover returned saved and result == saved
  }

  claim if succeeds and save_handover never called {
    last load_claim returned held
      and result == held
      and held.stage_id == to.stage_id
      and held.engineer_id == to.engineer_id
  }

  // Unless a lookup or the database fails, it's only refused for the crew or the bands.
  claim if fails
      and save_handover never called
      and load_claim never failed
      and check_exists never failed
      and access.hold_assignment never failed
      and turns.take_turn never failed
      and bands.load never failed {
    (last access.hold_assignment(_, _, stage_id, engineer_id) returned false
        and stage_id == to.stage_id
        and engineer_id == to.engineer_id)
      or (last load_claim returned held
        and last bands.load(_, viewer) returned approved
        and viewer.stage_id == to.stage_id
        and not spectrum.is_in_band(approved, held.frequency_khz))
  }

  // Its one write is the update, so it doesn't release the claim or add another.
  claim never uses Db.write except [save_handover]

  coordinator = acting.coordinator
  is_on_crew = access.hold_assignment(edit tx, coordinator, to.stage_id, to.engineer_id)
  turns.take_turn(edit tx)
  held = load_claim(edit tx, coordinator, id)
  check_exists(edit tx, coordinator, to)
  if held.stage_id == to.stage_id and held.engineer_id == to.engineer_id { return held }

  if not is_on_crew {
    fail error.conflict("that account isn't one of that stage's engineers", code: "not_on_crew")
  }

  approved = bands.load(edit tx, access.view_stage(coordinator, to.stage_id))
  if not spectrum.covers(approved, held.frequency_khz) {
    fail error.conflict(
      "{held.frequency_khz} kHz isn't in a band approved for that stage",
      code: "out_of_band",
    )
  }

  save_handover(edit tx, coordinator, id, to)
}

fn load_claim(edit tx: Tx, coordinator: Coordinator, id: Int) -> Claim {
  error.found(tx.find<Claim>(access.all_claims(coordinator), id))
}

fn check_exists(edit tx: Tx, coordinator: Coordinator, to: Successor) {
  stages.check_exists(edit tx, coordinator, to.stage_id)
  _ = error.found(tx.find<Account>(access.all_accounts(coordinator), to.engineer_id))
}

// The row is changed in place, so its frequency is never free.
fn save_handover(edit tx: Tx, coordinator: Coordinator, id: Int, to: Successor) -> Claim {
  row.required(tx.execute_one<Claim>("""
    update {access.claims_to_hand_over(coordinator)}
    set stage_id = {to.stage_id}, engineer_id = {to.engineer_id}
    where id = {id} returning *
    """))
}
