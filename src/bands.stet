// The bands that a coordinator has approved for each stage.
import error
import json { Json }
import sql { Row }
import server/db { Db, Page, Tx }
import server/http { Created, MaybeStaff }
import server/verbs { Verbs }
import ./access { ActingCoordinator, Login, StageViewer }
import ./inputs { Paging }
import ./spectrum { Band, Khz }
import ./stages
import ./turns

pub fn add_routes(edit router: http.Router<Login>) {
  router.query("GET /stages/:stage_id/bands", list_bands)
  router.change("POST /stages/:stage_id/bands", approve)
  router.change("DELETE /stages/:stage_id/bands/:id", withdraw)
}

pub fn load(edit tx: Tx, viewer: StageViewer) -> List<Band> {
  tx.all<Band>("select low_khz, high_khz from {access.bands_of_stage(viewer)}")
}

data ApprovedBand is Json, Row { id: Int, stage_id: Int, low_khz: Khz, high_khz: Khz }

fn list_bands(
  user: MaybeStaff<Login>,
  edit tx: Tx,
  stage_id: Int,
  paging: Paging,
) -> Page<ApprovedBand> {
  _ = error.found(tx.one<Int>(access.select_visible_stage(user, stage_id)))
  bands = access.visible_bands(user).where("stage_id = {stage_id}")
  tx.page<ApprovedBand>(bands, "low_khz, id", paging.page())
}

data NewBand is Json { low_khz: Khz, high_khz: Khz }

fn approve(
  acting: ActingCoordinator,
  edit tx: Tx,
  stage_id: Int,
  new: NewBand,
) -> Created<ApprovedBand> {
  error.check(new.low_khz <= new.high_khz, "low_khz can't be above high_khz")
  stages.check_exists(edit tx, acting.coordinator, stage_id)
  band = tx.execute_one<ApprovedBand>("""
    insert into {access.all_bands(acting.coordinator)} (stage_id, low_khz, high_khz)
    values ({stage_id}, {new.low_khz}, {new.high_khz})
    on conflict (stage_id, low_khz, high_khz) do nothing returning *
    """)
    else fail error.conflict("the stage already has that band", code: "already_approved")
  Created(band)
}

// The rule claim_is_in_band refuses this with 409 if it would leave a claim outside every band.
fn withdraw(acting: ActingCoordinator, edit tx: Tx, stage_id: Int, id: Int) {
  claim before Db.write { turns.take_turn returned _ }

  turns.take_turn(edit tx)
  bands = access.all_bands(acting.coordinator)
  tx.must_change("delete from {bands} where id = {id} and stage_id = {stage_id}")
}
