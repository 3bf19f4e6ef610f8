import sql
import server/db { Schema }
import server/scenarios { run_command }
import server/test_db
import ./helpers { admin, admin_setting }

with scenarios

// The migrations that came before the rules about a clean site.
const first_release = 8

// This site is clean with a margin of up to 199.
const earlier_claims: Sql = """
  insert into stage (name) values ('Main');
  insert into band (stage_id, low_khz, high_khz) values (1, 470000, 700000);
  insert into claim (stage_id, engineer_id, frequency_khz)
  values (1, 1, 500000), (1, 1, 501000), (1, 1, 502200)
  """

test "an upgrade keeps the claims of a clean site" {
  steps = database.Migrations.steps[..first_release]
  test_db.run(main, steps, settings: [admin_setting], inserts: [earlier_claims], () => {
    expect admin().get("/claims").int_at("items.size") == 3
  })
}

test "an upgrade stops if the saved claims already interfere" {
  steps = database.Migrations.steps[..first_release]
  inserts: List<Sql> = [earlier_claims, "update limits set margin_khz = 200"]
  test_db.run(main, steps, autostart: false, settings: [admin_setting], inserts: inserts, () => {
    ended = run_command("")
    expect ended.exit_code == 2 and ended.stderr.contains("new_margin_makes_no_hit")
  })
}
