// The tables, and the rules that the database itself keeps. The steps below are a history, in which
// a later one may undo an earlier one. These rules are in force once they've all run:
//
// - claim_is_in_band: every claim is inside one of its stage's bands.
// - claims_keep_spacing: no two claims are closer than the spacing.
// - new_claim_makes_no_hit and new_margin_clears_phantoms: neither a new claim nor a new margin
//   puts a phantom within the margin of a carrier.
// - new_claim_is_by_crew and handover_is_to_crew: a claim only goes to one of its stage's
//   engineers.
// - claim_is_never_retuned and limits_are_kept: a claim's frequency can't change, and the limits
//   can't be deleted, since either would get round the rules above.
import server/db
import server/db_rules
import server/idempotency_sql

pub type Migrations {}

// At startup the server runs any of these that it hasn't run before. To change a table, add a step
// at the end, and never edit one that has run. If it adds or drops a rule, mend the list above.
pub Migrations is db.Schema {
  steps = [
    db.app_id("fa83f918b2825a17"),
    idempotency_sql.create_table,
    db.step(
      "create_account",
      """
        create table account (
          id bigserial primary key,
          name text not null,
          role text not null check (role in ('engineer', 'coordinator')),
          token_hash bytea unique);
        insert into account (name, role) values ('admin', 'coordinator')
        """,
    ),
    db.step(
      "create_stage",
      """
        create table stage (id bigserial primary key, name text not null unique);
        create table assignment (
          stage_id bigint not null references stage,
          engineer_id bigint not null references account,
          primary key (engineer_id, stage_id));
        create index assignment_by_stage on assignment (stage_id)
        """,
    ),
    db.step(
      "create_band",
      """
        create table band (
          id bigserial primary key,
          stage_id bigint not null references stage,
          low_khz bigint not null,
          high_khz bigint not null,
          check (1 <= low_khz and low_khz <= high_khz and high_khz <= 100000000),
          unique (stage_id, low_khz, high_khz))
        """,
    ),
    db.step(
      "create_limits",
      """
        create table limits (
          is_only_row boolean primary key default true check (is_only_row),
          spacing_khz bigint not null check (spacing_khz between 1 and 100000000),
          margin_khz bigint not null check (margin_khz between 0 and 100000000));
        insert into limits (spacing_khz, margin_khz) values (300, 100)
        """,
    ),
    db.step(
      "create_claim",
      """
        create table claim (
          id bigserial primary key,
          stage_id bigint not null references stage,
          engineer_id bigint not null references account,
          frequency_khz bigint not null unique check (frequency_khz between 1 and 100000000),
          claimed_at timestamptz not null default now());
        create index claim_by_stage on claim (stage_id)
        """,
    ),
    db_rules.always(
      "claim_is_in_band",
      "claim",
      """
        exists (select 1 from band where band.stage_id = claim.stage_id
          and band.low_khz <= claim.frequency_khz and claim.frequency_khz <= band.high_khz)
        """,
      message: "An active claim needs that band. Release the claim first.",
    ),

    // The handlers refuse what would break the rules below, and say why. So these have no message:
    // a request that breaks one has met a bug, and gets 500.
    db_rules.always(
      "claims_keep_spacing",
      "limits",
      """
        not exists (select 1
          from (select frequency_khz - lag(frequency_khz) over (order by frequency_khz) as khz
            from claim) gap
          where gap.khz < limits.spacing_khz)
        """,
    ),
    db_rules.on_delete("limits_are_kept", "limits", "false"),

    // A phantom lands within the margin of a carrier just when two pairs of carriers have sums that
    // close, and share no carrier. One of the pairs may be a carrier taken twice, but not both.
    //
    // Here the newcomer and `a` are one pair, and `pair` is each of the others, with c ≤ b. The
    // `when` is only for speed. It cuts the sums into slots as wide as the margin, and skips a pair
    // unless it's in or next to the slot of one of the newcomer's.
    db_rules.on_insert(
      "new_claim_makes_no_hit",
      "claim",
      """
        (select not exists (select 1
          from (select frequency_khz as b,
              unnest(array_agg(frequency_khz) over (order by frequency_khz)) as c
            from claim where frequency_khz <> new.frequency_khz) pair
          where case
            when (pair.b + pair.c) / (limits.margin_khz + 1) in (
              select (new.frequency_khz + a.frequency_khz) / (limits.margin_khz + 1) + next.step
              from claim a, (values (-1), (0), (1)) next (step))
            then exists (select 1 from claim a
              where a.frequency_khz between pair.b + pair.c - new.frequency_khz - limits.margin_khz
                  and pair.b + pair.c - new.frequency_khz + limits.margin_khz
                and a.frequency_khz not in (pair.b, pair.c)
                and (a.frequency_khz <> new.frequency_khz or pair.b <> pair.c))
            end)
        from limits)
        """,
    ),
    db_rules.on_update("claim_is_never_retuned", "claim", "new.frequency_khz = old.frequency_khz"),

    // This rule is no longer in force. A later step drops it for new_margin_clears_phantoms, since
    // Postgres could plan its join badly, by an old count of the claims.
    db_rules.on_update(
      "new_margin_makes_no_hit",
      "limits",
      """
        not exists (select 1
          from (select a.frequency_khz as a, b.frequency_khz as b,
              lead(a.frequency_khz + b.frequency_khz)
                over (order by a.frequency_khz + b.frequency_khz) as next_sum
            from claim a, claim b where a.frequency_khz <= b.frequency_khz) pair
          where case
            when pair.next_sum <= pair.a + pair.b + new.margin_khz
            then exists (select 1 from claim c, claim d
              where d.frequency_khz between pair.a + pair.b - c.frequency_khz - new.margin_khz
                  and pair.a + pair.b - c.frequency_khz + new.margin_khz
                and c.frequency_khz not in (pair.a, pair.b)
                and d.frequency_khz not in (pair.a, pair.b)
                and (pair.a <> pair.b or c.frequency_khz <> d.frequency_khz))
            end)
        """,
    ),

    // This sets off the rule above, before it's dropped, so that an upgrade stops if the claims
    // that are already saved interfere.
    db.step("check_earlier_claims", "update limits set margin_khz = margin_khz"),

    // This is only about a new claim, since one stays active when its engineer leaves the stage.
    db_rules.on_insert(
      "new_claim_is_by_crew",
      "claim",
      """
        exists (select 1 from assignment
          where assignment.stage_id = new.stage_id and assignment.engineer_id = new.engineer_id)
        """,
    ),

    // This is ignorable, since a build from before labels neither shows nor saves them.
    db.step("add_claim_label", "alter table claim add column label text").ignorable(),

    // This is ignorable, since a build from before handovers never changes a claim.
    db_rules.on_update(
      "handover_is_to_crew",
      "claim",
      """
        (new.stage_id = old.stage_id and new.engineer_id = old.engineer_id)
          or exists (select 1 from assignment
            where assignment.stage_id = new.stage_id and assignment.engineer_id = new.engineer_id)
        """,
    ).ignorable(),

    // For a new margin, any two pairs may clash. This only sorts and counts, so it has no join that
    // Postgres could plan badly by an old count of the claims.
    //
    // Of two pairs that clash, one at least has two carriers, `a` and `b`. Some sums are within the
    // margin of theirs, and harmless: `a` plus a carrier that's that near to `b`, and the reverse,
    // which counts their own twice. Any other such sum shares neither carrier, so it's a hit.
    db_rules.on_update(
      "new_margin_clears_phantoms",
      "limits",
      """
        not exists (select 1
          from (select pair.a < pair.b as has_two, pair.near_a + pair.near_b - 1 as harmless,
              count(*) over (order by pair.a + pair.b
                range between new.margin_khz preceding and new.margin_khz following) as near
            from (select carrier.khz as b, carrier.near as near_b,
                unnest(array_agg(carrier.khz) over (order by carrier.khz)) as a,
                unnest(array_agg(carrier.near) over (order by carrier.khz)) as near_a
              from (select frequency_khz as khz,
                  count(*) over (order by frequency_khz
                    range between new.margin_khz preceding and new.margin_khz following) as near
                from claim) carrier) pair) sums
          where sums.has_two and sums.near > sums.harmless)
        """,
    ).ignorable(),

    // The rule above refuses the same margins as this one did.
    db_rules.drop("new_margin_makes_no_hit").ignorable(),
  ]
}
