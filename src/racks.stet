// An engineer has the desk find the frequencies for a whole rack of microphones.
import error
import json { Json }
import server/db { Db, Tx }
import server/http { Created }
import server/verbs { Verbs }
import ./access { Login, StageEngineer, StageViewer }
import ./bands
import ./claims { Claim, max_claims }
import ./placing { Mic, Noise, Unplaced }
import ./site
import ./spectrum { Khz, Site }
import ./turns

// On a full site, placing can take longer than a request's usual 250 ms. It can't move to another
// thread, since it's in a transaction.
pub const max_placing_time = 10s

pub fn add_routes(edit router: http.Router<Login>) {
  router.with(http.Options { cpu: max_placing_time, accepts_null_as_empty: true }, group => {
    group.change("POST /stages/:stage_id/racks", request_rack)
    group.query("POST /stages/:stage_id/racks/preview", preview)
  })
}

type Mics = List<Mic> where 1 <= it.size <= 32, "must have 1 to 32 microphones"
type Avoid = List<Noise> where it.size <= 50, "can't have over 50 ranges"
type ClaimIds = List<Int> where Set.of(it).size == it.size, "can't list a claim twice"

data Rack is Json { mics: Mics, avoid: Avoid = [], replaces: ClaimIds = [] }

data Granted is Json { claims: List<Claim> }

fn request_rack(engineer: StageEngineer, edit tx: Tx, rack: Rack) -> Created<Granted> {
  claim never uses Db except [turns.take_turn, plan, save_rack]

  // What's saved is this rack's plan for this stage, and it's saved whenever there is one.
  claim before save_rack(_, _, saved, frequencies) {
    saved == rack and last plan returned planned and frequencies == planned
  }

  claim before plan(_, viewer, asked) { viewer.stage_id == engineer.stage_id and asked == rack }
  claim after plan returned _ { save_rack called }

  // The engineer is told of a grant just when one was saved, and is shown that one.
  claim if succeeds {
    last save_rack returned saved and result.value.claims == saved
  }

  claim if save_rack returned _ { succeeds }

  turns.take_turn(edit tx)
  frequencies = plan(edit tx, engineer.viewer(), rack)
  Created(Granted { claims: save_rack(edit tx, engineer, rack, frequencies) })
}

// Exchanges the replaced claims for new ones, and returns those in the order listed.
fn save_rack(edit tx: Tx, engineer: StageEngineer, rack: Rack, frequencies: [Khz]) -> List<Claim> {
  held = access.claims_to_add_or_replace(engineer)
  labels = rack.mics.map(mic => mic.label)
  tx.execute("delete from {held} where id = any({rack.replaces})")
  saved = tx.execute_all<Claim>("""
    insert into {held} (stage_id, engineer_id, frequency_khz, label)
    select {engineer.stage_id}, {engineer.id}, mic.frequency_khz, mic.label
    from unnest({frequencies}::bigint[], {labels}::text[]) as mic (frequency_khz, label)
    returning *
    """)
  frequencies.map(
    khz => saved.first_where(each => each.frequency_khz == khz) else panic("each was inserted")
  )
}

data Preview is Json { frequencies_khz: List<Khz> }

fn preview(viewer: StageViewer, edit tx: Tx, rack: Rack) -> Preview {
  // It shows the same plan that a rack would save, and does nothing else.
  claim never uses Db except [plan]
  claim before plan(_, asker, asked) { asker.stage_id == viewer.stage_id and asked == rack }
  claim if succeeds {
    last plan returned planned and result.frequencies_khz == planned
  }

  claim if plan returned _ { succeeds }

  Preview { frequencies_khz: plan(edit tx, viewer, rack) }
}

// Returns the frequencies that the rack would get, in the order listed, or fails with its refusal.
fn plan(edit tx: Tx, viewer: StageViewer, rack: Rack) -> List<Khz> {
  // A refusal can't say whose claims are in the way, since this only reads their frequencies.
  claim never uses Db except [load_replaced, site.load, bands.load]

  // The microphones are placed on all that was read, and only if the site would be within its
  // quota.
  claim before placing.place(rest, given, mics, avoid) {
    last site.load returned current
      and last load_replaced returned replaced
      and last bands.load returned approved
      and rest == current.without(replaced)
      and given == approved
      and mics == rack.mics
      and avoid == rack.avoid
      and rest.carriers.size + mics.size <= 500
  }

  claim if succeeds { site.load returned _ }  // By itself, this helps the proof in main.stet.
  claim if succeeds { last placing.place returned placed and result == placed }

  claim if placing.place returned _ { succeeds }

  // Unless a read fails, the quota is the only other reason for a refusal.
  claim if placing.place never called
      and load_replaced never failed
      and site.load never failed
      and bands.load never failed {
    last site.load returned current
      and last load_replaced returned replaced
      and current.without(replaced).carriers.size + rack.mics.size > 500
  }

  replaced = load_replaced(edit tx, viewer, rack.replaces)
  rest = site.load(edit tx).without(replaced)
  if rest.carriers.size + rack.mics.size > max_claims {
    fail error.conflict("the site would have over {max_claims} active claims", code: "site_full")
  }

  approved = bands.load(edit tx, viewer)
  placing.place(rest, approved, rack.mics, rack.avoid) catch e { fail refused(e) }
}

// Another stage's claim gets 404, as if it didn't exist.
fn load_replaced(edit tx: Tx, viewer: StageViewer, ids: [Int]) -> List<Khz> {
  found =
    tx.all<Khz>("select frequency_khz from {access.claims_of_stage(viewer)} where id = any({ids})")
  if found.size != ids.size { fail error.not_found() }
  found
}

fn refused(unplaced: Unplaced) -> error.Error {
  number = unplaced.at + 1
  match unplaced.reason {
    :out_of_band => error.conflict(
      "microphone {number} can't tune to a band approved for this stage",
      code: "out_of_band",
    )
    :no_room => error.conflict("no room was found for microphone {number}", code: "no_room")
  }
}
