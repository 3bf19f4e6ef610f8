# Wireless Microphone Frequency Desk

An HTTP service on Postgres where a festival's sound engineers claim wireless microphone
frequencies. A claim is granted only if it's in a band approved for its stage and leaves the site
*clean*: all carriers, on all stages, keep the spacing, and no third-order phantom (`2a − b` or
`a + b − c`) lands within the margin of another carrier. NOTES.md has the open questions.

## Running it
Build it with `stet release`, which writes the server to out/. It needs Postgres 14 or later, and
creates its own tables. Any number of copies can share one database.

    export ADMIN_TOKEN=$(openssl rand -hex 16)    # the first coordinator's token
    DATABASE_URL=postgres://desk@localhost/desk out/main

It listens on `HOST` and `PORT`, which are 127.0.0.1 and 8080 by default. With the same
`ADMIN_TOKEN`, set up a stage and an engineer, and claim a frequency:

    as() { token=$1 path=$2; shift 2; curl -s -w '\n' "127.0.0.1:8080$path" -H "Authorization: Bearer $token" "$@"; }
    as $ADMIN_TOKEN /stages --json '{"name": "Main"}'
    as $ADMIN_TOKEN /stages/1/bands --json '{"low_khz": 470000, "high_khz": 608000}'
    as $ADMIN_TOKEN /accounts --json '{"name": "Ann", "role": "engineer"}'
    as $ADMIN_TOKEN /stages/1/engineers/2 -X PUT
    ANN=$(as $ADMIN_TOKEN /accounts/2/token -X POST | cut -d '"' -f 4)

    as $ANN /stages/1/claims --json '{"frequency_khz": 500000}'    # granted
    as $ANN /stages/1/claims --json '{"frequency_khz": 502000}'    # granted
    as $ANN /stages/1/claims --json '{"frequency_khz": 504000}'    # 409, as 2 × 502 − 500 is 504
    as $ADMIN_TOKEN '/blockers?frequency_khz=504000'

## Routes
Frequencies are whole kilohertz, from 1 to 100,000,000. Each route takes a bearer token.

| Route | Who | What it does |
|-|-|-|
| `GET /me` | anyone signed in | Shows their account |
| `GET`, `POST /accounts` | coordinator | Lists accounts, or adds `{name, role}`, an `engineer` or a `coordinator` |
| `POST`, `DELETE /accounts/:id/token` | coordinator | Issues a token in place of the last one, or revokes it |
| `GET /stages` | anyone signed in | Lists an engineer's own stages, or all for a coordinator |
| `POST /stages` | coordinator | Adds `{name}` |
| `GET /stages/:id/engineers` | coordinator | Lists who works the stage |
| `PUT`, `DELETE /stages/:id/engineers/:id` | coordinator | Assigns or removes an engineer |
| `GET /stages/:id/bands` | its engineers, coordinator | Lists its approved bands |
| `POST /stages/:id/bands` | coordinator | Approves `{low_khz, high_khz}` |
| `DELETE /stages/:id/bands/:id` | coordinator | Withdraws a band, or is 409 if a claim needs it |
| `GET /limits` | anyone signed in | Shows `{spacing_khz, margin_khz}`, at first 300 and 100 |
| `PUT /limits` | coordinator | Sets both, or is 409 `claims_conflict` if active claims would break them |
| `POST /stages/:id/claims` | its engineers | Claims `{frequency_khz}`, or is 409 `out_of_band`, `too_close`, `intermodulation` or `site_full` |
| `GET /claims?stage_id=` | anyone signed in | Lists the active claims of the stages that they see, or of one |
| `DELETE /claims/:id` | its stage's engineers, coordinator | Releases it |
| `GET /blockers?frequency_khz=` | coordinator | Lists the claims in the way, with their stages and engineers, and the reasons |

A list is `{items, next}`: pass `next` as `?after=` for the following page. An error is `{error}`,
with a `code` too where the table names one. To retry a write safely, send it with an
`Idempotency-Key` header. `GET /healthz` needs no token.

## What's proved
These hold for all frequencies and limits, in any call that returns.
- On a clean site, the radio check accepts a frequency exactly when it's in one of the bands and the
  site is still clean with it. It also gives the right reason for a refusal.
- The search for blockers finds every carrier that's too close to the frequency, and every phantom
  that it would cause or suffer, and nothing else. Without the carriers that it names, a clean site
  has room for that frequency.
- The check of new limits passes exactly when the site is clean under them.
- A claim or new limits are only saved after that check has passed, on what the same transaction
  read.

## What's checked at run time
Postgres refuses any commit that leaves a claim outside its stage's bands, or two claims on one
frequency. Transactions are serializable, which is what stops conflicting claims from both
succeeding.

## What's only tested
- That the SQL reads and writes the right rows, and that the reply about blockers shows what the
  search found. Grants and blockers are compared with a slow, plain model.
- Races: claims against each other, against new limits and against a band's withdrawal.
  test/festival.py also races 32 engineers across two real copies of the server, and fills the site.
  With 500 claims, a check takes under 50 ms.
- Sign-in, and who may see and change what.
