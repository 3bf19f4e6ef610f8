// A coordinator asks which active claims block a frequency, and why.
import json { Json }
import sql { Row }
import server/db { Tx }
import server/http
import server/verbs { Verbs }
import ./access { Coordinator }
import ./site
import ./spectrum { Hit, Khz }

pub fn add_routes(edit router: http.Router<Text>) { router.query("GET /blockers", show_blockers) }

data Wanted is http.Query { frequency_khz: Khz }

data Holder is Json, Row {
  claim_id: Int,
  frequency_khz: Khz,
  stage_id: Int,
  stage_name: Text,
  engineer_id: Int,
  engineer_name: Text,
}

data Phantom is Json { added_khz: [Khz; 2], subtracted_khz: Khz, phantom_khz: Int, victim_khz: Khz }

fn phantom_of(hit: Hit) -> Phantom {
  Phantom {
    added_khz: [hit.low, hit.high],
    subtracted_khz: hit.minus,
    phantom_khz: hit.phantom(),
    victim_khz: hit.victim,
  }
}

// `too_close_khz` and `phantoms` are the reasons. They name each blocker by its frequency.
data Report is Json { blockers: List<Holder>, too_close_khz: List<Khz>, phantoms: List<Phantom> }

fn show_blockers(coordinator: Coordinator, edit tx: Tx, wanted: Wanted) -> Report {
  conflicts = site.load(edit tx).conflicts(wanted.frequency_khz)
  Report {
    blockers: load_holders(edit tx, coordinator)
      .filter(holder => conflicts.involves(holder.frequency_khz)),
    too_close_khz: conflicts.too_close,
    phantoms: conflicts.hits.map(phantom_of),
  }
}

fn load_holders(edit tx: Tx, coordinator: Coordinator) -> List<Holder> {
  tx.all<Holder>("""
    select claim.id as claim_id, claim.frequency_khz, claim.stage_id, stage.name as stage_name,
      claim.engineer_id, account.name as engineer_name
    from {access.all_claims(coordinator)}
      join {access.all_stages(coordinator)} on stage.id = claim.stage_id
      join {access.all_accounts(coordinator)} on account.id = claim.engineer_id
    order by claim.frequency_khz
    """)
}
