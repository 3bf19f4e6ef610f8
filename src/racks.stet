// An engineer has the desk find the frequencies for a whole rack of microphones.
import error
import json { Json }
import server/db { Tx }
import server/http { Created }
import server/verbs { Verbs }
import ./access { Login, StageEngineer, StageViewer }
import ./claims { Claim, max_claims }
import ./placing { Mic, Noise, Unplaced }
import ./site
import ./spectrum { Khz, Site }

pub fn add_routes(edit router: http.Router<Login>) {
  // On a full site, placing can take longer than a request's usual 250 ms. It can't move to another
  // thread, since it's in a transaction.
  router.with(http.Options { cpu: 10s, accepts_null_as_empty: true }, group => {
    group.change("POST /stages/:stage_id/racks", request_rack)
    group.query("POST /stages/:stage_id/racks/preview", preview)
  })
}

type Mics = List<Mic> where 1 <= it.size <= 32, "must have 1 to 32 microphones"
type Avoid = List<Noise> where it.size <= 50, "can't have over 50 ranges"
type ClaimIds = List<Int> where Set.of(it).size == it.size, "can't list a claim twice"

data Rack is Json { mics: Mics, avoid: Avoid = [], replaces: ClaimIds = [] }

data Granted is Json { claims: List<Claim> }

// Like a single claim, this runs again if the site changes between its read and its commit.
fn request_rack(engineer: StageEngineer, edit tx: Tx, rack: Rack) -> Created<Granted> {
  frequencies = plan(edit tx, engineer.viewer(), rack)
  Created(Granted { claims: save_rack(edit tx, engineer, rack, frequencies) })
}

// Exchanges the replaced claims for new ones, and returns those in the order listed.
fn save_rack(edit tx: Tx, engineer: StageEngineer, rack: Rack, frequencies: [Khz]) -> List<Claim> {
  held = access.stage_claims(engineer)
  labels = rack.mics.map(mic => mic.label)
  tx.execute("delete from {held} where id = any({rack.replaces})")
  saved = tx.execute_all<Claim>("""
    insert into {held} (stage_id, engineer_id, frequency_khz, label)
    select {engineer.stage_id}, {engineer.id}, mic.frequency_khz, mic.label
    from unnest({frequencies}::bigint[], {labels}::text[]) as mic (frequency_khz, label)
    returning *
    """)
  frequencies.map(
    khz => saved.first_where(each => each.frequency_khz == khz) else panic("each was inserted")
  )
}

data Preview is Json { frequencies_khz: List<Khz> }

fn preview(viewer: StageViewer, edit tx: Tx, rack: Rack) -> Preview {
  Preview { frequencies_khz: plan(edit tx, viewer, rack) }
}

// Returns the frequencies that the rack would get, in the order listed, or fails with its refusal.
fn plan(edit tx: Tx, viewer: StageViewer, rack: Rack) -> List<Khz> {
  replaced = load_replaced(edit tx, viewer, rack.replaces)
  rest = site.load(edit tx).without(replaced)
  if rest.carriers.size + rack.mics.size > max_claims {
    fail error.conflict("the site would have over {max_claims} active claims", code: "site_full")
  }

  bands = claims.load_bands(edit tx, viewer)
  placing.place(rest, bands, rack.mics, rack.avoid) catch e { fail refused(e) }
}

// Another stage's claim gets 404, as if it didn't exist.
fn load_replaced(edit tx: Tx, viewer: StageViewer, ids: [Int]) -> List<Khz> {
  found =
    tx.all<Khz>("select frequency_khz from {access.viewed_claims(viewer)} where id = any({ids})")
  if found.size != ids.size { fail error.not_found() }
  found
}

fn refused(unplaced: Unplaced) -> error.Error {
  number = unplaced.at + 1
  match unplaced.reason {
    :out_of_band => error.conflict(
      "microphone {number} can't tune to a band approved for this stage",
      code: "out_of_band",
    )
    :no_room => error.conflict("no room was found for microphone {number}", code: "no_room")
  }
}
