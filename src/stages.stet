// The stages, and the engineers who work each one.
import error
import json { Json }
import sql { Row }
import server/db { Page, Tx }
import server/http { Created, MaybeStaff }
import server/row_ids { Id }
import server/verbs { Verbs }
import ./access { ActingCoordinator, Coordinator, Login, Stages }
import ./accounts { Account }
import ./inputs { Name, Paging }

pub fn add_routes(edit router: http.Router<Login>) {
  router.read("GET /stages", list_stages)
  router.change("POST /stages", create_stage)
  router.query("GET /stages/:stage_id/engineers", list_engineers)
  router.change("PUT /stages/:stage_id/engineers/:engineer_id", assign)
  router.change("DELETE /stages/:stage_id/engineers/:engineer_id", unassign)
}

data Stage is Json, Row { id: Id<Stages>, name: Text }

// Fails with 404 if there's no such stage.
pub fn check_exists(edit tx: Tx, coordinator: Coordinator, id: Int) {
  _ = error.found(tx.find<Stage>(access.all_stages(coordinator), id))
}

fn list_stages(user: MaybeStaff<Login>, paging: Paging) -> Page<Stage> {
  db.page<Stage>(access.visible_stages(user), "id", paging.page())
}

data NewStage is Json { name: Name }

fn create_stage(acting: ActingCoordinator, edit tx: Tx, new: NewStage) -> Created<Stage> {
  stage = tx.execute_one<Stage>("""
    insert into {access.all_stages(acting.coordinator)} (name) values ({new.name})
    on conflict (name) do nothing returning id, name
    """)
    else fail error.conflict("another stage has that name", code: "name_taken")
  Created(stage)
}

fn list_engineers(
  coordinator: Coordinator,
  edit tx: Tx,
  stage_id: Int,
  paging: Paging,
) -> Page<Account> {
  check_exists(edit tx, coordinator, stage_id)
  tx.page<Account>(access.engineers_of(coordinator, stage_id), "id", paging.page())
}

fn assign(acting: ActingCoordinator, edit tx: Tx, stage_id: Int, engineer_id: Int) {
  check_exists(edit tx, acting.coordinator, stage_id)
  account = error.found(tx.find<Account>(access.all_accounts(acting.coordinator), engineer_id))
  if account.role != :engineer {
    fail error.conflict("only an engineer can work a stage", code: "not_an_engineer")
  }

  tx.execute("""
    insert into {access.all_assignments(acting.coordinator)} (stage_id, engineer_id)
    values ({stage_id}, {engineer_id}) on conflict do nothing
    """)
}

fn unassign(acting: ActingCoordinator, edit tx: Tx, stage_id: Int, engineer_id: Int) {
  tx.must_change("""
    delete from {access.all_assignments(acting.coordinator)}
    where stage_id = {stage_id} and engineer_id = {engineer_id}
    """)
}
