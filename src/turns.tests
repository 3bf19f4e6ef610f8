import tasks
import server/db { Schema }
import server/scenarios { Reply, wait }
import server/test_db
import ./database
import ./main as server
import ./helpers {
  Desk, SentRack, SiteWrite, add_band, add_desk, add_engineer, admin, admin_setting, at_festival,
  first_four, granted, hold_turn, mic, on_air, put_limits, rack_of, stall, with_server,
}

with scenarios

// Numbers each statement that writes to the site. One that's rolled back leaves a gap.
fn number_writes() {
  with db.Pool = db.new_pool(), db.Db = test_db.of_scene() {
    _ = db.execute("create table kept (number bigserial)")
    _ = db.execute("""
      create function keep() returns trigger language plpgsql as $$ begin
        insert into kept default values;
        return null;
      end $$
      """)
    _ = db.execute(
      "create trigger keep before insert or update or delete on claim execute function keep()"
    )
    _ = db.execute("create trigger keep before update on limits execute function keep()")
    _ = db.execute("create trigger keep before delete on band execute function keep()")
  }
}

// Each of these is valid on a desk that has one claim, whatever the other desks do.
fn valid_writes(desk: Desk, held: Reply) -> [SiteWrite; 6] {
  id = held.int_at("id")
  khz = held.int_at("frequency_khz") + 1000 * 3.pow(desk.stage_id)
  [
    :claim(khz),
    :rack(SentRack { mics: [mic(khz, khz, 1)], replaces: [id] }),
    :release(id),
    :handover(id, add_engineer("relief", desk.stage_id)),
    :limits(300 + desk.stage_id, 100),
    :withdrawal(add_band(desk.stage_id, 1, 2).int_at("id")),
  ]
}

// A place in that list.
type Pick = Int where 0 <= it < 6

// A write that can lose to others has no bound on its time or its work, however quick each try is.
test "of any valid writes that overlap, each succeeds at its first try" (picks: [Pick; 3]) {
  set_time_limit(120s)
  with_server(() => {
    desks = [add_desk("ann"), add_desk("bo"), add_desk("cy")]
    held = [desks[0].ask(470_000), desks[1].ask(510_000), desks[2].ask(600_000)]
    writes = List.filled_by(3, i => valid_writes(desks[i], held[i])[picks[i]])
    number_writes()

    (_, statuses) = tasks.all(
      () => stall("lock table kept in exclusive mode"),
      () => tasks.map_index(3, i => {
        wait(100ms * (i + 1))
        desks[i].send(writes[i])
      }),
    )

    expect statuses.all(status => status < 300)
    expect test_db.rows("select last_value - (select count(*) from kept) from kept_number_seq")
      == [["0"]]
  })
}

// That's longer than 16 of the largest racks take on a full site.
test "valid writes that queue for 50 seconds all succeed, even with too few connections for them" {
  set_time_limit(120s)
  with_server(() => {
    desks = List.filled_by(16, i => add_desk("engineer {i}"))
    rack = rack_of(1, mic(470_000, 700_000, 25))
    (_, statuses) = tasks.all(
      () => hold_turn(50s),
      () => {
        wait(100ms)
        tasks.map(desks, desk => desk.ask_for_rack(rack).status())
      },
    )

    expect statuses == List.filled(16, 201)
  })
}

test "reads don't wait while 16 engineers and a coordinator queue for their turns" {
  // A scene sets SQL_POOL unless it's given, and an empty one leaves it to the server.
  test_db.run(
    server.main,
    database.Migrations.steps,
    settings: [admin_setting, "SQL_POOL="],
    () => {
      desks = List.filled_by(16, i => add_desk("engineer {i}"))
      _ = tasks.all(
        () => hold_turn(5s),
        () => {
          wait(100ms)
          tasks.all(
            () => tasks.map(desks, desk => desk.outcome(500_000)),
            () => put_limits(400, 100),
          )
        },
        () => {
          wait(1s)
          for path in ["/blockers?frequency_khz=500000", "/limits", "/claims?stage_id=1"] {
            expect admin().with_timeout(1s).get(path).status() == 200
          }
        },
      )
    },
  )
}

// A sequence isn't rolled back, so this counts the tries.
fn make_first_tries_conflict() {
  with db.Pool = db.new_pool(), db.Db = test_db.of_scene() {
    _ = db.execute("create sequence tries")
    _ = db.execute("""
      create function conflict() returns trigger language plpgsql as $$ begin
        if nextval('tries') <= 20 then raise serialization_failure; end if;
        return null;
      end $$
      """)
    _ = db.execute("create trigger conflict before insert on claim execute function conflict()")
  }
}

test "a rack is granted even after twenty conflicts that turns don't cover" {
  at_festival((ann, _) => {
    make_first_tries_conflict()
    expect granted(ann.ask_for_rack(rack_of(4))) == first_four and on_air() == first_four
  })
}
