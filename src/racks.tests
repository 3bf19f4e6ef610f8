import tasks
import server/scenarios { Reply }
import ./helpers {
  Desk, SentMic, SentRack, add_band, add_engineer, admin, assign, at_festival, claims_json,
  first_four, frequencies_in, granted, mic, on_air, put_limits, rack_of, range, wide,
}

with scenarios

// What a rack of four wide microphones gets after `first_four`.
const next_four: List<Int> = [472_125, 473_225, 474_750, 477_000]

fn previewed(reply: Reply) -> List<Int> {
  expect reply.status() == 200
  List.filled_by(reply.int_at("frequencies_khz.size"), i => reply.int_at("frequencies_khz.{i}"))
}

fn refusal(reply: Reply) -> Text {
  expect reply.status() == 409
  "{reply.text_at("code")}: {reply.text_at("error")}"
}

// ## Previews

test "a stage's engineers and the coordinators preview a rack, which saves nothing" {
  at_festival((ann, bob) => {
    expect ann.preview(rack_of(4)).body == `{"frequencies_khz":[470000,470300,470725,471275]}`
    expect previewed(Desk { ..ann, client: admin() }.preview(rack_of(4))) == first_four
    expect claims_json() == "[]" and bob.outcome(470_000) == "granted"

    expect Desk { ..bob, stage_id: ann.stage_id }.preview(rack_of(4)).status() == 403
    expect Desk { ..bob, stage_id: 99 }.preview(rack_of(4)).status() == 403
    expect Desk { ..bob, client: admin(), stage_id: 99 }.preview(rack_of(4)).status() == 404
  })
}

test "a preview keeps clear of another stage's carriers and their phantoms" {
  at_festival((ann, bob) => {
    for khz in [500_000, 502_000] { expect bob.outcome(khz) == "granted" }
    expect previewed(ann.preview(rack_of(1, mic(501_000, 505_000, 1000)))) == [503_000]
    expect previewed(ann.preview(rack_of(1, mic(504_000, 504_200, 25)))) == [504_125]
    expect refusal(ann.preview(rack_of(1, mic(504_000, 504_100, 25))))
      == "no_room: no room was found for microphone 1"
  })
}

test "a preview goes by its own stage's bands" {
  at_festival((ann, bob) => {
    expect add_band(bob.stage_id, 460_000, 469_999).status() == 201
    low = rack_of(1, mic(460_000, 469_999, 25))
    expect previewed(bob.preview(low)) == [460_000]
    for client in [ann.client, admin()] {
      expect refusal(Desk { ..ann, client }.preview(low))
        == "out_of_band: microphone 1 can't tune to a band approved for this stage"
    }
  })
}

test "a preview counts the claims that it replaces as gone, but doesn't release them" {
  at_festival((ann, _) => {
    ids = first_four.map(khz => ann.ask(khz).int_at("id"))
    before = claims_json()
    expect previewed(ann.preview(SentRack { mics: [wide], replaces: [ids[1]] })) == [470_300]
    expect claims_json() == before
  })
}

// ## Grants

test "a rack's claims are ordinary ones, with their labels" {
  at_festival((ann, bob) => {
    reply = ann.ask_for_rack(SentRack {
      mics: [SentMic { ..wide, label: "Lead vocal" }, wide, wide, wide],
    })

    expect granted(reply) == first_four and reply.json_at("claims") == claims_json()
    expect reply.int_at("claims.3.stage_id") == ann.stage_id
    expect reply.int_at("claims.3.engineer_id") == ann.id
    for i in 1..4 { expect reply.json_at("claims.{i}.label") == "null" }

    blockers = admin().get("/blockers?frequency_khz=470100")
    expect blockers.int_at("blockers.0.frequency_khz") == 470_000
    expect blockers.text_at("blockers.0.label") == "Lead vocal"

    expect granted(bob.ask_for_rack(rack_of(4))) == next_four
    expect ann.client.delete("/claims/{reply.int_at("claims.0.id")}").status() == 204
    expect on_air() == first_four[1..] + next_four
  })
}

test "only a stage's engineers request a rack for it" {
  at_festival((ann, bob) => {
    for client in [bob.client, admin()] {
      expect Desk { ..ann, client }.ask_for_rack(rack_of(4)).status() == 403
    }

    expect claims_json() == "[]"
  })
}

test "a rack's claims and labels are in the order listed, whichever was placed first" {
  at_festival((ann, _) => {
    labels = ["NULL", `{"a\b",é}`]  // Each means something in an array of Postgres's.
    reply = ann.ask_for_rack(SentRack {
      mics: [
        SentMic { ..wide, label: labels[0] },
        SentMic { ..mic(470_100, 470_100, 25), label: labels[1] },
      ],
    })

    expect granted(reply) == [470_400, 470_100]
    for i, label in labels { expect reply.text_at("claims.{i}.label") == label }
  })
}

test "a microphone needs a tuning in the stage's bands, and may have others outside them" {
  at_festival((ann, _) => {
    expect refusal(ann.ask_for_rack(rack_of(1, mic(460_000, 469_999, 25))))
      == "out_of_band: microphone 1 can't tune to a band approved for this stage"
    expect granted(ann.ask_for_rack(rack_of(2, mic(469_990, 471_000, 125)))) == [470_115, 470_490]
  })
}

test "a rack is refused whole if its last microphone doesn't fit" {
  at_festival((ann, _) => {
    expect refusal(ann.ask_for_rack(rack_of(27))) == "no_room: no room was found for microphone 27"
    expect claims_json() == "[]"
    expect granted(ann.ask_for_rack(rack_of(26)))[25] == 598_025
  })
}

// ## Changeovers

test "a rack only replaces its own stage's claims, and any other id gets the same 404" {
  at_festival((ann, bob) => {
    (own, others) = (ann.ask(510_000).int_at("id"), bob.ask(500_000).int_at("id"))
    before = claims_json()
    if each(false, true) {  // It doesn't help that she works the other stage too.
      assign(ann.id, bob.stage_id)
    }

    for id in [others, 99, -1, Int.max_value()] {
      rack = SentRack { mics: [wide], replaces: [own, id] }
      for reply in [
        ann.ask_for_rack(rack),
        ann.preview(rack),
        Desk { ..ann, client: admin() }.preview(rack),
      ] {
        expect reply.status() == 404 and reply.body == `{"error":"it wasn't found"}`
      }
    }

    expect claims_json() == before
  })
}

test "a replaced claim is kept if the rack is refused, and released if it's granted" {
  at_festival((ann, _) => {
    replaces: List<Int> = [ann.ask(500_000).int_at("id")]
    (before, narrow) = (claims_json(), mic(470_000, 471_000, 25))
    expect refusal(ann.ask_for_rack(SentRack { ..rack_of(4, narrow), replaces }))
      == "no_room: no room was found for microphone 4"
    expect claims_json() == before

    expect granted(ann.ask_for_rack(SentRack { ..rack_of(3, narrow), replaces })) == first_four[..3]
    expect on_air() == first_four[..3]
  })
}

test "a rack may take the frequency of a colleague's claim that it replaces, under a new id" {
  at_festival((ann, _) => {
    id = add_engineer("cy", ann.stage_id).ask(470_000).int_at("id")
    reply = ann.ask_for_rack(SentRack { mics: [wide], replaces: [id] })
    expect granted(reply) == [470_000] and reply.int_at("claims.0.id") != id
    expect reply.json_at("claims") == claims_json()
  })
}

// ## Races

test "two racks at once are both granted, as if they took turns" {
  set_time_limit(120s)
  at_festival((ann, bob) => {
    racks = simulate(
      only: [],
      () => tasks.map([ann, bob], desk => granted(desk.ask_for_rack(rack_of(4)))),
    )
    expect racks.sorted() == [first_four, next_four] and on_air() == first_four + next_four
  })
}

test "a rack and a claim at once are answered as if they took turns" {
  set_time_limit(120s)
  at_festival((ann, bob) => {
    (rack, single) = simulate(only: [], () => {
      tasks.all(() => granted(ann.ask_for_rack(rack_of(2))), () => bob.outcome(470_000))
    })

    expect (rack, single) is ([470_000, 470_300], "too_close") | ([470_300, 470_725], "granted")
  })
}

test "a rack that races tighter limits either keeps to them or has them refused" {
  set_time_limit(120s)
  at_festival((ann, _) => {
    outcome = simulate(only: [], () => {
      tasks.all(() => granted(ann.ask_for_rack(rack_of(2))), () => put_limits(500, 100).status())
    })

    expect outcome is ([470_000, 470_300], 409) | ([470_000, 470_500], 200)
  })
}

test "of a rack and its band's withdrawal, just one succeeds" {
  set_time_limit(120s)
  at_festival((ann, _) => {
    (rack, withdrawal) = simulate(only: [], () => {
      tasks.all(
        () => ann.ask_for_rack(rack_of(2)),
        () => admin().delete("/stages/{ann.stage_id}/bands/1"),
      )
    })

    expect (rack.status(), withdrawal.status(), on_air().size) is (201, 409, 2) | (409, 204, 0)
    if rack.status() == 409 { expect rack.text_at("code") == "out_of_band" }
  })
}

test "of two racks at once that replace the same claim, just one is granted" {
  set_time_limit(120s)
  at_festival((ann, _) => {
    cy = add_engineer("cy", ann.stage_id)
    rack = SentRack { ..rack_of(2), replaces: [ann.ask(500_000).int_at("id")] }
    statuses =
      simulate(only: [], () => tasks.map([ann, cy], desk => desk.ask_for_rack(rack).status()))
    expect statuses.sorted() == [201, 404] and on_air() == first_four[..2]
  })
}

test "nobody sees part of a changeover, even if it's cut short" {
  set_time_limit(120s)
  at_festival((ann, _) => {
    rack = SentRack { ..rack_of(4), replaces: [ann.ask(500_000).int_at("id")] }
    (reply, look) =
      simulate(() => tasks.all(() => ann.ask_for_rack(rack), () => admin().get("/claims")))
    wholes: List<List<Int>> = [[500_000], first_four]
    if look.end is :status(200) { expect wholes.has(frequencies_in(look)) }
    expect wholes.has(on_air())
    if reply.end is :status(201) { expect on_air() == first_four }
  })
}

// ## Limits on a request

const malformed: List<SentRack> = [
  rack_of(0),
  rack_of(33),
  rack_of(1, mic(470_001, 470_000, 25)),
  rack_of(1, mic(470_000, 490_000, 1)),
  rack_of(1, mic(0, 470_000, 1000)),
  rack_of(1, mic(470_000, 100_000_001, 100_000)),
  rack_of(1, mic(470_000, 470_000, 0)),
  rack_of(1, mic(470_000, 470_000, 100_000_001)),
  rack_of(1, SentMic { ..wide, label: " " }),
  rack_of(1, SentMic { ..wide, label: "a".repeat(101) }),
  rack_of(1, SentMic { ..wide, label: "a\u{0}b" }),
  SentRack { mics: [wide], avoid: [range(2, 1)] },
  SentRack { mics: [wide], avoid: [range(0, 1)] },
  SentRack { mics: [wide], avoid: List.filled(51, range(1, 2)) },
  SentRack { mics: [wide], replaces: [1, 2, 1] },
]

test "a malformed rack gets 400" {
  at_festival((ann, _) => {
    for rack in malformed {
      expect ann.preview(rack).status() == 400 and ann.ask_for_rack(rack).status() == 400
    }
  })
}

test "a rack or a preview is refused for its caller, then its body, then its ids, then its bands" {
  at_festival((ann, bob) => {
    low = rack_of(1, mic(460_000, 469_000, 25))
    repeated = SentRack { ..low, replaces: [999_999, 999_999] }
    for (desk, rack, status) in [
      (Desk { ..bob, stage_id: ann.stage_id }, repeated, 403),
      (ann, repeated, 400),
      (ann, SentRack { ..low, replaces: [999_999] }, 404),
      (ann, low, 409),
    ] {
      for reply in [desk.ask_for_rack(rack), desk.preview(rack)] {
        expect reply.status() == status
        if status == 409 { expect reply.text_at("code") == "out_of_band" }
      }
    }
  })
}

test "a rack may reach each limit, and send null for what's optional" {
  at_festival((ann, _) => {
    mics: List<SentMic> = [mic(470_000, 489_999, 1), mic(500_000, 100_000_000, 100_000_000)]
    expect previewed(ann.preview(SentRack {
      mics,
      avoid: List.filled(50, range(470_000, 470_000)),
    })) == [470_001, 500_000]

    nulls = `{"mics":[{"low_khz":470000,"high_khz":470000,"step_khz":1,"label":null}],`
      + `"avoid":null,"replaces":null}`
    expect previewed(ann.client.post("/stages/{ann.stage_id}/racks/preview", nulls)) == [470_000]
  })
}
