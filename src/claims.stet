// Engineers claim and release frequencies. A claim is active for as long as its row exists.
import error
import json { Json }
import sql { Row }
import url
import server/db { Db, Page, Tx }
import server/http { Created, MaybeStaff }
import server/row
import server/row_ids { Id }
import server/verbs { Verbs }
import ./access { Claims, Login, StageEngineer }
import ./bands
import ./inputs { Label, Paging }
import ./site
import ./spectrum { Khz, Refusal }
import ./turns

// This quota bounds the work of a check. With a margin of just 10 kHz, so many carriers would need
// over 1 GHz of spectrum.
pub const max_claims = 500

pub fn add_routes(edit router: http.Router<Login>) {
  router.read("GET /claims", list_claims)
  router.change("POST /stages/:stage_id/claims", request_claim)
  router.change("DELETE /claims/:id", release)
}

// With an Id, a repeat of a request gets 409 once its claim is released, and not the old grant.
// retries.stet does the same once it's handed over.
pub data Claim {
  id: Id<Claims>,
  stage_id: Int,
  engineer_id: Int,
  frequency_khz: Khz,
  claimed_at: Moment,
  label: Text?,
}

pub Claim is Row
pub Claim is Json { writes_null = true }

// An empty `stage_id` gets 400, where it would usually count as left out.
data Filter { stage_id: Int? = none }
Filter is http.Query { null_is_none = false }

// This isn't a `query`, so that it needn't wait for a connection that writes are queuing for.
fn list_claims(
  user: MaybeStaff<Login>,
  request: http.Request,
  filter: Filter,
  paging: Paging,
) -> Page<Claim> {
  check_query_names(request)
  var rows = access.visible_claims(user)
  if filter.stage_id is some(stage_id) {
    _ = error.found(db.one<Int>(access.select_visible_stage(user, stage_id)))
    rows = rows.where("stage_id = {stage_id}")
  }

  db.page<Claim>(rows, "frequency_khz", paging.page())
}

// The library skips a name that it doesn't know, so a misspelled filter would list every stage.
fn check_query_names(request: http.Request) {
  (_, query) = request.target().cut('?')
  for param in url.parse_query(query else "") {
    error.check(
      param.name is "stage_id" | "after" | "limit",
      "the query can only have stage_id, after and limit",
    )
  }
}

data NewClaim is Json { frequency_khz: Khz, label: Label? }

fn request_claim(engineer: StageEngineer, edit tx: Tx, new: NewClaim) -> Created<Claim> {
  // A refusal can't say whose claims are in the way, since this only reads their frequencies.
  claim never uses Db except [turns.take_turn, site.load, bands.load, save_claim]

  // What's saved is what was asked for, and only while the site is under the quota in README.md.
  claim before save_claim(_, _, khz, label) {
    khz == new.frequency_khz
      and label == new.label
      and last site.load returned current
      and current.carriers.size < 500
  }

  // Unless the database fails, a claim is only refused if it would break a rule.
  claim if save_claim never called
      and turns.take_turn never failed
      and site.load never failed
      and bands.load never failed {
    last site.load returned current
      and last bands.load returned approved
      and not (spectrum.is_in_band(approved, new.frequency_khz)
        and spectrum.is_clean(current.carriers + [new.frequency_khz], current.limits)
        and current.carriers.size < 500)
  }

  // The engineer is told of a grant just when one was saved, and is shown that one.
  claim if succeeds { last save_claim returned saved and result.value == saved }
  claim if save_claim returned _ { succeeds }

  // A refusal's reason is the one that the radio check gave.
  claim before refused(reason) {
    last spectrum.Site.refusal returned found and found == reason
  }

  turns.take_turn(edit tx)
  current = site.load(edit tx)
  approved = bands.load(edit tx, engineer.viewer())
  if current.refusal(approved, new.frequency_khz) is some(refusal) { fail refused(refusal) }
  if current.carriers.size >= max_claims {
    fail error.conflict("the site already has {max_claims} active claims", code: "site_full")
  }

  Created(save_claim(edit tx, engineer, new.frequency_khz, new.label))
}

fn save_claim(edit tx: Tx, engineer: StageEngineer, frequency_khz: Khz, label: Label?) -> Claim {
  row.required(tx.execute_one<Claim>("""
    insert into {access.claims_to_add_or_replace(engineer)} (stage_id, engineer_id, frequency_khz, label)
    values ({engineer.stage_id}, {engineer.id}, {frequency_khz}, {label}) returning *
    """))
}

fn refused(refusal: Refusal) -> error.Error {
  match refusal {
    :out_of_band =>
      error.conflict("that isn't in a band approved for this stage", code: "out_of_band")
    :too_close => error.conflict("that's too close to a frequency in use", code: "too_close")
    :intermodulation =>
      error.conflict("that would intermodulate with frequencies in use", code: "intermodulation")
  }
}

// Another stage's claim gets 404, as if it didn't exist.
fn release(user: MaybeStaff<Login>, edit tx: Tx, id: Int) {
  claim before Db.write { turns.take_turn returned _ }

  releaser = access.hold_releaser(edit tx, user)
  turns.take_turn(edit tx)
  tx.must_change("delete from {access.claims_to_release(releaser)} where id = {id}")
}
