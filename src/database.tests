// These go round the handlers, as a faulty route or another program would, and write to the tables
// themselves.
import fake_net
import tasks
import server/db { Schema, Tx }
import server/row
import server/test_db
import ./model { model_is_clean }

with fake_net.Network = test_db.network(),
  Net = fake_net.FakeNet {},
  test_db.TestDb = test_db.new(Migrations.steps)

type Write =
  | add_stage
  | add_claim(Int)
  | release_below(Int)
  | retune(from: Int, to: Int)
  | set_limits(spacing: Int, margin: Int)
  | delete_limits
  | move_engineer
  | add_band(stage_id: Int)
  | hand_over(stage_id: Int, engineer_id: Int)

fn send(edit tx: Tx, write: Write) {
  match write {
    :add_stage => {
      tx.execute("insert into stage (name) values ('Main')")
      tx.execute("insert into account (name, role) values ('ann', 'engineer')")
      tx.execute("insert into assignment (stage_id, engineer_id) values (1, 2)")
      tx.execute("insert into band (stage_id, low_khz, high_khz) values (1, 1, 700000)")
    }
    :add_claim(khz) =>
      tx.execute("insert into claim (stage_id, engineer_id, frequency_khz) values (1, 2, {khz})")
    :release_below(khz) => tx.execute("delete from claim where frequency_khz < {khz}")
    :retune(from, to) =>
      tx.execute("update claim set frequency_khz = {to} where frequency_khz = {from}")
    :set_limits(spacing, margin) =>
      tx.execute("update limits set spacing_khz = {spacing}, margin_khz = {margin}")
    :delete_limits => tx.execute("delete from limits")
    :move_engineer => {
      tx.execute("insert into stage (name) values ('Tent')")
      tx.execute("update assignment set stage_id = 2")
      tx.execute("insert into assignment (stage_id, engineer_id) values (1, 1)")  // a successor
    }
    :add_band(stage_id) =>
      tx.execute("insert into band (stage_id, low_khz, high_khz) values ({stage_id}, 1, 700000)")
    :hand_over(stage_id, engineer_id) =>
      tx.execute("update claim set stage_id = {stage_id}, engineer_id = {engineer_id}")
  }
}

// Sends the writes in one transaction. Returns "saved", or the name of the rule that refused it.
// It's at read committed and takes no turn, as with psql, so the rules get no help.
fn commit(writes: [Write]) -> Text {
  test_db.connect(db.all_read_committed(), connection => {
    with db.Pool = db.new_pool(), db.Db = connection {
      db.transaction(tx => for write in writes { send(edit tx, write) }) catch e {
        return "{e.detail()}".trim_prefix("it broke the rule ")
      }
    }

    "saved"
  })
}

// The limits are at first a spacing of 300 and a margin of 100.
fn set_up(carriers: [Int]) {
  expect commit([Write.add_stage] + carriers.map(khz => Write.add_claim(khz))) == "saved"
}

test "the database refuses a claim that's too close, on either side" {
  set_up([500_000])
  expect commit([:add_claim(499_701)]) == "claims_keep_spacing"
  expect commit([:add_claim(500_299)]) == "claims_keep_spacing"
  expect commit([:add_claim(each(499_700, 500_300))]) == "saved"
}

test "the database refuses two claims in one transaction that are too close to each other" {
  set_up([])
  expect commit([:add_claim(500_000), :add_claim(500_299)]) == "claims_keep_spacing"
}

test "the database refuses a spacing that the claims don't keep" {
  set_up([500_000, 501_000])
  expect commit([:set_limits(1001, 100)]) == "claims_keep_spacing"
  expect commit([:set_limits(1000, 100)]) == "saved"
}

test "the database refuses to lose the limits, without which any claim would pass" {
  expect commit([:delete_limits]) == "limits_are_kept"
}

test "the database refuses a claim outside its stage's bands" {
  set_up([700_000])
  expect commit([:add_claim(701_000)])
    == "An active claim needs that band. Release the claim first."
}

test "the database keeps an engineer's claim when they leave its stage, and refuses a new one" {
  set_up([500_000])
  expect commit([:move_engineer]) == "saved"
  expect commit([:add_claim(510_000)]) == "new_claim_is_by_crew"
}

test "the database only hands a claim over to an engineer who works its new stage" {
  set_up([500_000])
  expect commit([:move_engineer, :add_band(2)]) == "saved"
  expect commit([:hand_over(1, 2)]) == "saved"  // Its engineer has left, but nothing changes.
  expect commit([:hand_over(2, 1)]) == "handover_is_to_crew"
  expect commit([:hand_over(2, 2)]) == "saved"
  expect commit([:hand_over(1, 2)]) == "handover_is_to_crew"
  expect commit([:hand_over(2, 1)]) == "handover_is_to_crew"
  expect commit([:hand_over(1, 1)]) == "saved"
}

test "the database refuses to hand a claim over to a stage that has no band for it" {
  set_up([500_000])
  expect commit([:move_engineer]) == "saved"
  expect commit([:hand_over(2, 2)]) == "An active claim needs that band. Release the claim first."
}

test "the database refuses a claim that's the victim or the cause of a phantom" {
  set_up([500_000, 502_000, 510_000])

  // These are within the margin of 2 × 502 − 500, of 502 + 510 − 500, and of where twice the
  // newcomer minus 500 is 502.
  for khz in [503_900, 504_100, 511_900, 512_100, 500_950, 501_050] {
    expect commit([:add_claim(khz)]) == "new_claim_makes_no_hit"
  }

  expect commit([:add_claim(each(503_899, 504_101, 511_899, 512_101, 500_949, 501_051))]) == "saved"
}

test "the database refuses two claims in one transaction that only make a phantom together" {
  set_up([500_000])
  expect commit([:add_claim(501_000), :add_claim(502_000)]) == "new_claim_makes_no_hit"
}

test "the database refuses to retune a claim, which would skip the check of a new one" {
  set_up([500_000, 501_000, 510_000])
  expect commit([:retune(510_000, 502_000)]) == "claim_is_never_retuned"
}

test "the database refuses a margin that a phantom is already within" {
  set_up(each([500_000, 501_000, 502_200], [500_000, 501_000, 510_000, 511_200]))
  expect commit([:set_limits(300, 200)]) == "new_margin_clears_phantoms"
  expect commit([:set_limits(300, 199)]) == "saved"
}

// Each write is fine until the other has been saved.
test "of two transactions at once that conflict, the database saves just one" {
  set_time_limit(120s)
  set_up([500_000, 501_000])
  rival: Write = each(:add_claim(502_400), :add_claim(504_400), :set_limits(300, 200))
  outcomes = simulate(only: [], () => {
    tasks.map([Write.add_claim(502_200), rival], write => commit([write]))
  })

  expect outcomes.count(outcome => outcome == "saved") == 1
}

// These are narrow, so that near misses and ties are common. The margin may exceed the spacing.
type Crowded = Int where 1 <= it <= 60
type Small = Int where 0 <= it <= 4
type Wanted = List<Crowded> where it.size <= 16

test "the database saves a claim just when the model finds the site clean with it" (
  wanted: Wanted,
  gap: Small,
  margin: Small,
) {
  set_time_limit(120s)
  spacing = gap + 1
  expect commit([:add_stage, :set_limits(spacing, margin)]) == "saved"
  var active = List<Int>()
  for khz in wanted {
    is_saved = commit([:add_claim(khz)]) == "saved"
    expect is_saved == model_is_clean(active + [khz], spacing, margin)
    if is_saved { active.push(khz) }
  }
}

test "the database saves a margin just when the model finds the site clean under it" (
  wanted: Wanted,
) {
  set_time_limit(120s)
  var active = List<Int>()
  for khz in wanted.map(step => step * step) {
    if model_is_clean(active + [khz], 1, 0) { active.push(khz) }
  }

  expect commit([:set_limits(1, 0)]) == "saved"
  set_up(active)

  // This is the widest margin that the site has room for, or else one that's wider than the site.
  var widest = 0
  while widest < 8000 and model_is_clean(active, 1, widest + 1) { widest += 1 }
  expect commit([:set_limits(1, widest)]) == "saved"
  for margin in [widest + 1, widest + 7, 8000] {
    expect (commit([:set_limits(1, margin)]) == "saved") == model_is_clean(active, 1, margin)
  }
}

// ## What the rules cost

// Has Postgres count the claims, as it does by itself from time to time. It plans by that count.
fn take_statistics() {
  test_db.connect(connection => with db.Pool = db.new_pool(), db.Db = connection {
    _ = db.execute("vacuum analyze claim")
  })
}

// Returns how many claims the database reads, from the table or its indexes, to check a write.
fn claims_read_for(write: Write) -> Int {
  test_db.connect(connection => with db.Pool = db.new_pool(), db.Db = connection {
    db.transaction(tx => {
      send(edit tx, write)
      tx.execute("set constraints all immediate")
      tx.rollback()
      row.required(tx.one<Int>("""
        select sum(pg_stat_get_xact_tuples_returned(oid)) from pg_class
        where oid = 'claim'::regclass
          or oid in (select indexrelid from pg_index where indrelid = 'claim'::regclass)
        """))
    })
  })
}

// A check may look at each pair of claims. If it looked at each three, it would take minutes on a
// full site.
test "no write reads more than each pair of claims, however many Postgres last counted" {
  set_time_limit(120s)
  (counted, has_close_pair) = (each(0, 1, 2, 10, 49), each(false, true))

  // No two pairs of these have the same sum, so they're clean up to a margin of 99.
  clean = List.filled_by(50, k => 1000 + 100 * (106 * k + k * k % 53))
  expect commit([:set_limits(1, 40)]) == "saved"
  set_up(clean[..49])
  expect commit([:release_below(clean[49 - counted])]) == "saved"
  take_statistics()

  refill = clean[..49 - counted] + if has_close_pair { [clean[48] + 3] } else { [] }
  expect commit(refill.map(khz => Write.add_claim(khz))) == "saved"
  writes: List<Write> = [
    :set_limits(2, 45),
    :add_claim(clean[49]),
    :release_below(clean[1]),
    :hand_over(1, 2),
  ]
  for write in writes { expect 0 < claims_read_for(write) <= 2 * 50 * 50 }
}
