// A coordinator asks which active claims block a frequency, and why.
import json { Json }
import sql { Row }
import server/db { Tx }
import server/http
import server/verbs { Verbs }
import ./access { Coordinator, Login }
import ./site
import ./spectrum { Hit, Khz, Site, has_no_repeats }

pub fn add_routes(edit router: http.Router<Login>) { router.query("GET /blockers", show_blockers) }

data Wanted is http.Query { frequency_khz: Khz }

data Holder is Row {
  claim_id: Int,
  frequency_khz: Khz,
  stage_id: Int,
  stage_name: Text,
  engineer_id: Int,
  engineer_name: Text,
  label: Text?,
}

Holder is Json { writes_null = true }

data Phantom is Json { added_khz: [Khz; 2], subtracted_khz: Khz, phantom_khz: Int, victim_khz: Khz }

fn phantom_of(hit: Hit) -> Phantom {
  Phantom {
    added_khz: [hit.low, hit.high],
    subtracted_khz: hit.minus,
    phantom_khz: hit.phantom(),
    victim_khz: hit.victim,
  }
}

// `too_close_khz` and `phantoms` are the reasons. They name each blocker by its frequency.
data Report is Json { blockers: List<Holder>, too_close_khz: List<Khz>, phantoms: List<Phantom> }

fn show_blockers(coordinator: Coordinator, edit tx: Tx, wanted: Wanted) -> Report {
  claim if succeeds {
    last site.load returned current
      and last load_holders returned holders
      and result == report_on(current, holders, wanted.frequency_khz)
  }

  claim if site.load never failed and load_holders never failed { succeeds }

  current = site.load(edit tx)
  report_on(current, load_holders(edit tx, coordinator), wanted.frequency_khz)
}

// Reads a phantom back as a coordinator would.
spec fn is_true_reason(shown: Phantom, current: Site, wanted: Khz) -> Bool {
  (low, high, minus) = (shown.added_khz[0], shown.added_khz[1], shown.subtracted_khz)
  shown.phantom_khz == low + high - minus
    and spectrum.brings_hit(current, wanted, Hit { low, high, minus, victim: shown.victim_khz })
}

fn report_on(current: Site, holders: [Holder], wanted: Khz) -> Report {
  // It has every claim that's in the way and every reason, and no others.
  claim every holder: Holder {
    result.blockers.has(holder)
      == (holders.has(holder) and spectrum.is_in_the_way(current, wanted, holder.frequency_khz))
  }

  claim every khz: Khz {
    result.too_close_khz.has(khz) == spectrum.crowds(current, wanted, khz)
  }

  claim every shown: Phantom {
    result.phantoms.has(shown) == is_true_reason(shown, current, wanted)
  }

  // It shows each of them once.
  claim if has_no_repeats(holders) { has_no_repeats(result.blockers) }
  claim if has_no_repeats(current.carriers) {
    has_no_repeats(result.too_close_khz) and has_no_repeats(result.phantoms)
  }

  conflicts = current.conflicts(wanted)
  Report {
    blockers: holders.filter(holder => conflicts.involves(holder.frequency_khz)),
    too_close_khz: conflicts.too_close,
    phantoms: conflicts.hits.map(phantom_of),
  }
}

fn load_holders(edit tx: Tx, coordinator: Coordinator) -> List<Holder> {
  tx.all<Holder>("""
    select claim.id as claim_id, claim.frequency_khz, claim.stage_id, stage.name as stage_name,
      claim.engineer_id, account.name as engineer_name, claim.label
    from {access.all_claims(coordinator)}
      join {access.all_stages(coordinator)} on stage.id = claim.stage_id
      join {access.all_accounts(coordinator)} on account.id = claim.engineer_id
    order by claim.frequency_khz
    """)
}
