# Wireless Microphone Frequency Desk

An HTTP service on Postgres where a festival's sound engineers claim wireless microphone
frequencies. A claim is granted only if it's in a band approved for its stage and leaves the site
*clean*: all carriers, on all stages, keep the spacing, and no third-order phantom (`2a − b` or
`a + b − c`) lands within the margin of another carrier. NOTES.md has the rules.

**Take care on a site that mixes VHF and UHF.** A phantom below zero isn't folded back. So 170, 520
and 180 MHz are all granted, though a real 2 × 170 − 520 mix radiates at 180 MHz.

## Running it
Build it with `stet release`, which writes the server to out/. It needs Postgres 14 or later, and
creates its own tables. Any number of copies can share one database.

    export ADMIN_TOKEN=$(openssl rand -hex 16)    # the first coordinator's token
    DATABASE_URL=postgres://desk@localhost/desk out/main

It listens on `HOST` and `PORT`, which are 127.0.0.1 and 8080 by default. With the same
`ADMIN_TOKEN`, set up a stage and an engineer, and claim a frequency:

    as() { token=$1 path=$2; shift 2; curl -s -w '\n' "127.0.0.1:8080$path" -H "Authorization: Bearer $token" "$@"; }
    as $ADMIN_TOKEN /stages --json '{"name": "Main"}'
    as $ADMIN_TOKEN /stages/1/bands --json '{"low_khz": 470000, "high_khz": 608000}'
    as $ADMIN_TOKEN /accounts --json '{"name": "Ann", "role": "engineer"}'
    as $ADMIN_TOKEN /stages/1/engineers/2 -X PUT
    ANN=$(as $ADMIN_TOKEN /accounts/2/token -X POST | cut -d '"' -f 4)

    as $ANN /stages/1/claims --json '{"frequency_khz": 500000}'    # granted
    as $ANN /stages/1/claims --json '{"frequency_khz": 502000}'    # granted
    as $ANN /stages/1/claims --json '{"frequency_khz": 504000}'    # 409, as 2 × 502 − 500 is 504
    as $ADMIN_TOKEN '/blockers?frequency_khz=504000'

## Routes
Frequencies are whole kilohertz, from 1 to 100,000,000. Each route takes a bearer token.

| Route | Who | What it does |
|-|-|-|
| `GET /me` | anyone signed in | Shows their account |
| `GET`, `POST /accounts` | coordinator | Lists accounts, or adds `{name, role}`, an `engineer` or a `coordinator` |
| `POST`, `DELETE /accounts/:id/token` | coordinator | Issues a token in place of the last one, or revokes it |
| `GET /stages` | anyone signed in | Lists an engineer's own stages, or all for a coordinator |
| `POST /stages` | coordinator | Adds `{name}` |
| `GET /stages/:id/engineers` | coordinator | Lists who works the stage |
| `PUT`, `DELETE /stages/:id/engineers/:id` | coordinator | Assigns or removes an engineer |
| `GET /stages/:id/bands` | its engineers, coordinator | Lists its approved bands |
| `POST /stages/:id/bands` | coordinator | Approves `{low_khz, high_khz}` |
| `DELETE /stages/:id/bands/:id` | coordinator | Withdraws a band, or is 409 if a claim needs it |
| `GET /limits` | anyone signed in | Shows `{spacing_khz, margin_khz}`, at first 300 and 100 |
| `PUT /limits` | coordinator | Sets both, or is 409 `claims_conflict` if active claims would break them |
| `POST /stages/:id/claims` | its engineers | Claims `{frequency_khz, label}`, or is 409 `out_of_band`, `too_close`, `intermodulation` or `site_full` |
| `GET /claims?stage_id=` | anyone signed in | Lists the active claims of the stages that they see, or of one |
| `DELETE /claims/:id` | its stage's engineers, coordinator | Releases it |
| `GET /blockers?frequency_khz=` | coordinator | Lists the claims in the way, with their stages and engineers, and the reasons |

A `label`, such as "Lead vocal", is optional. Like a name, it has 1 to 100 characters and can't be
blank, but it needn't be unique. Every claim and blocker shows one, which is null if it has none.

A list is `{items, next}`: pass `next` as `?after=` for the following page. An error is `{error}`,
and most 409s have a `code` too. To retry a write safely, send it with an `Idempotency-Key` header.
A request for a token ignores that, and issues a new one each time. `GET /healthz` needs no token,
and stays 200 while the database is down.

## What's proved
These hold for all frequencies and limits, in any call that returns.
- On a clean site, the radio check accepts a frequency exactly when it's in one of the bands and the
  site is still clean with it. It also gives the right reason for a refusal. That reason's words and
  code are only tested.
- The check of new limits passes exactly when the site is clean under them.
- Going by what the same transaction read, a claim is only saved if it's in band and keeps a clean
  site clean, and new limits only if the site is clean under them. No two claims rely on one read,
  and no transaction both adds a claim and sets the limits.
- Unless the database fails, their handlers succeed just when they've sent the claim or the limits
  to be saved, and answer with that claim or those limits.
- Once its engineer is let in, a claim is only refused if it's out of band, the site wouldn't be
  clean with it, the site has 500 claims already, or the database fails or refuses to save it.
  Likewise, a coordinator's limits are sent to be saved whenever the site is clean under them.
- The report on blockers has every claim that's in the way and no others, with every carrier that's
  too close and every phantom that the frequency would cause or suffer. It shows each phantom's
  carriers and frequency correctly, and repeats nothing if the rows that it was given don't.
- Without the carriers that the search for blockers names, a clean site has room for that frequency.
- No handler writes until the same transaction has checked the caller's token again. That the
  check refuses a revoked token, and makes a revocation wait, is only tested.

The proofs stop at the SQL. They know which functions were called and with what, but not which rows
a statement reads or changes. So that the *saved* site is clean isn't proved, and is checked at run
time instead.

The compiler also checks that only eleven functions write, and which of them may call the functions
in src/access.stet that open the claims or the limits for writing. A new function there would get
past that. It checks too that the handler of a claim only reaches the database to load the site,
load its stage's bands and save the claim. The site that it loads doesn't say whose a frequency is.

## What's checked at run time
Whichever route or program sends it, Postgres refuses a commit that:
- leaves two claims closer than the spacing, or a claim outside its stage's bands
- adds a claim or sets a margin that puts a phantom within the margin of another carrier
- adds a claim for an engineer who doesn't work that stage
- changes a claim's frequency, or deletes the limits.

Writers take turns at those checks, so of two that conflict, at most one commits. The handlers'
transactions are also serializable, which is how the loser gets a refusal with its reason. The
migration that adds the checks stops the server from starting if the saved claims already
interfere, so release those through the earlier build first.

## What's only tested
- That the database's checks say what the spec does. They're compared with a slow, plain model, by
  statements that go round the handlers, at read committed.
- That the SQL reads and writes the right rows, including each blocker's stage and engineer. Grants,
  blockers and their reasons are compared with the model, and so is a desk whose crews, bands and
  limits keep changing.
- Races: claims against each other, against new limits and against a band's withdrawal, a claim or a
  release against its engineer's removal, and each write against the end of its token.
  test/festival.py also races 32 engineers across two real copies of the server, removes busy
  engineers, revokes a coordinator who keeps renewing their token, and fills the site.
- Sign-in, and who may see and change what.
- That a claim or a question about blockers gets 503 while the database is down.
- That an engineer is sent the same replies, refusals included, whichever other stage holds a
  frequency. How long they take isn't compared.

Timed by hand with 500 claims, a refusal takes about 10 ms, a grant 25 ms, and new limits 0.1 to
0.6 s. Most of the last two is the database's own check, which grows with the square of the claims.
