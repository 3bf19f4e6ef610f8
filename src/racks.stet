// An engineer has the desk find the frequencies for a whole rack of microphones.
import cores
import error
import json { Json }
import server/db { Tx }
import server/http
import server/verbs { Verbs }
import ./access { Login, StageViewer }
import ./claims { max_claims }
import ./placing { Mic, Noise, Unplaced }
import ./site
import ./spectrum { Khz, Site }

pub fn add_routes(edit router: http.Router<Login>) {
  router.with(http.Options { cpu: 10s, accepts_null_as_empty: true }, group => {
    group.query("POST /stages/:stage_id/racks/preview", preview)
  })
}

type Mics = List<Mic> where 1 <= it.size <= 32, "must have 1 to 32 microphones"
type Avoid = List<Noise> where it.size <= 50, "can't have over 50 ranges"
type ClaimIds = List<Int> where Set.of(it).size == it.size, "can't list a claim twice"

data Rack is Json { mics: Mics, avoid: Avoid = [], replaces: ClaimIds = [] }

data Preview is Json { frequencies_khz: List<Khz> }

fn preview(viewer: StageViewer, edit tx: Tx, rack: Rack) -> Preview {
  Preview { frequencies_khz: plan(edit tx, viewer, rack) }
}

// Returns the frequencies that the rack would get, in the order listed, or fails with its refusal.
fn plan(edit tx: Tx, viewer: StageViewer, rack: Rack) -> List<Khz> {
  replaced = load_replaced(edit tx, viewer, rack.replaces)
  rest = site.load(edit tx).without(replaced)
  if rest.carriers.size + rack.mics.size > max_claims {
    fail error.conflict("the site would have over {max_claims} active claims", code: "site_full")
  }

  bands = claims.load_bands(edit tx, viewer)
  cores.compute(() => placing.place(rest, bands, rack.mics, rack.avoid) catch e { fail refused(e) })
    else fail error.new(503, "there was no time to place the rack")
}

// Another stage's claim gets 404, as if it didn't exist.
fn load_replaced(edit tx: Tx, viewer: StageViewer, ids: [Int]) -> List<Khz> {
  found =
    tx.all<Khz>("select frequency_khz from {access.viewed_claims(viewer)} where id = any({ids})")
  if found.size != ids.size { fail error.not_found() }
  found
}

fn refused(unplaced: Unplaced) -> error.Error {
  number = unplaced.at + 1
  match unplaced.reason {
    :out_of_band => error.conflict(
      "microphone {number} can't tune to a band approved for this stage",
      code: "out_of_band",
    )
    :no_room => error.conflict("no room was found for microphone {number}", code: "no_room")
  }
}
