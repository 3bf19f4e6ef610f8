import server/scenarios { Reply }
import ./helpers { Desk, add_band, add_engineer, add_stage, admin, with_server }

with scenarios

fn open_stage(stage: Str, name: Str) -> Desk {
  stage_id = add_stage(stage)
  expect add_band(stage_id, 470_000, 608_000).status() == 201
  engineer = add_engineer(name, stage_id)
  Desk { id: engineer.id, client: engineer.client, stage_id }
}

// Ann works Main, and Bob works Tent.
fn at_festival(scene: fn(Desk, Desk)) {
  with_server(() => scene(open_stage("Main", "ann"), open_stage("Tent", "bob")))
}

// Unlike the server's own types, these can be malformed.
data SentMic { low_khz: Int, high_khz: Int, step_khz: Int, label: Text? = none }
data SentRange { low_khz: Int, high_khz: Int }

data SentRack is Json {
  mics: List<SentMic>,
  avoid: List<SentRange>? = none,
  replaces: List<Int>? = none,
}

fn mic(low_khz: Int, high_khz: Int, step_khz: Int) -> SentMic {
  SentMic { low_khz, high_khz, step_khz }
}

fn range(low_khz: Int, high_khz: Int) -> SentRange { SentRange { low_khz, high_khz } }

const wide: SentMic = mic(470_000, 608_000, 25)

fn rack_of(count: Size, each_mic: SentMic = wide) -> SentRack {
  SentRack { mics: List.filled(count, each_mic) }
}

// What a rack of four wide microphones gets on an empty site, and what the next one gets.
const first_four: List<Int> = [470_000, 470_300, 470_725, 471_275]

fn Desk.preview(self, rack: SentRack) -> Reply {
  @client.post("/stages/{@stage_id}/racks/preview", json.encode(rack))
}

fn previewed(reply: Reply) -> List<Int> {
  expect reply.status() == 200
  List.filled_by(reply.int_at("frequencies_khz.size"), i => reply.int_at("frequencies_khz.{i}"))
}

fn refusal(reply: Reply) -> Text {
  expect reply.status() == 409
  "{reply.text_at("code")}: {reply.text_at("error")}"
}

fn all_claims() -> Text { admin().get("/claims").json_at("items") }

// ## Previews

test "a stage's engineers and the coordinators preview a rack, which saves nothing" {
  at_festival((ann, bob) => {
    expect ann.preview(rack_of(4)).body == `{"frequencies_khz":[470000,470300,470725,471275]}`
    expect previewed(Desk { ..ann, client: admin() }.preview(rack_of(4))) == first_four
    expect all_claims() == "[]" and bob.outcome(470_000) == "granted"

    expect Desk { ..bob, stage_id: ann.stage_id }.preview(rack_of(4)).status() == 403
    expect Desk { ..bob, stage_id: 99 }.preview(rack_of(4)).status() == 403
    expect Desk { ..bob, client: admin(), stage_id: 99 }.preview(rack_of(4)).status() == 404
  })
}

test "a preview keeps clear of another stage's carriers and their phantoms" {
  at_festival((ann, bob) => {
    for khz in [500_000, 502_000] { expect bob.outcome(khz) == "granted" }
    expect previewed(ann.preview(rack_of(1, mic(501_000, 505_000, 1000)))) == [503_000]
    expect previewed(ann.preview(rack_of(1, mic(504_000, 504_200, 25)))) == [504_125]
    expect refusal(ann.preview(rack_of(1, mic(504_000, 504_100, 25))))
      == "no_room: no room was found for microphone 1"
  })
}

test "a preview goes by its own stage's bands" {
  at_festival((ann, bob) => {
    expect add_band(bob.stage_id, 460_000, 469_999).status() == 201
    low = rack_of(1, mic(460_000, 469_999, 25))
    expect previewed(bob.preview(low)) == [460_000]
    for client in [ann.client, admin()] {
      expect refusal(Desk { ..ann, client }.preview(low))
        == "out_of_band: microphone 1 can't tune to a band approved for this stage"
    }
  })
}

test "a preview counts the claims that it replaces as gone, but doesn't release them" {
  at_festival((ann, _) => {
    ids = first_four.map(khz => ann.ask(khz).int_at("id"))
    before = all_claims()
    expect previewed(ann.preview(SentRack { mics: [wide], replaces: [ids[1]] })) == [470_300]
    expect all_claims() == before
  })
}

const malformed: List<SentRack> = [
  rack_of(0),
  rack_of(33),
  rack_of(1, mic(470_001, 470_000, 25)),
  rack_of(1, mic(470_000, 490_000, 1)),
  rack_of(1, mic(0, 470_000, 1000)),
  rack_of(1, mic(470_000, 100_000_001, 100_000)),
  rack_of(1, mic(470_000, 470_000, 0)),
  rack_of(1, mic(470_000, 470_000, 100_000_001)),
  rack_of(1, SentMic { ..wide, label: " " }),
  rack_of(1, SentMic { ..wide, label: "a".repeat(101) }),
  rack_of(1, SentMic { ..wide, label: "a\u{0}b" }),
  SentRack { mics: [wide], avoid: [range(2, 1)] },
  SentRack { mics: [wide], avoid: [range(0, 1)] },
  SentRack { mics: [wide], avoid: List.filled(51, range(1, 2)) },
  SentRack { mics: [wide], replaces: [1, 2, 1] },
]

test "a malformed rack gets 400" {
  at_festival((ann, _) => {
    for rack in malformed { expect ann.preview(rack).status() == 400 }
  })
}

test "a rack may reach each limit, and send null for what's optional" {
  at_festival((ann, _) => {
    mics: List<SentMic> = [mic(470_000, 489_999, 1), mic(500_000, 100_000_000, 100_000_000)]
    expect previewed(ann.preview(SentRack {
      mics,
      avoid: List.filled(50, range(470_000, 470_000)),
    })) == [470_001, 500_000]

    nulls = `{"mics":[{"low_khz":470000,"high_khz":470000,"step_khz":1,"label":null}],`
      + `"avoid":null,"replaces":null}`
    expect previewed(ann.client.post("/stages/{ann.stage_id}/racks/preview", nulls)) == [470_000]
  })
}
