# Wireless Microphone Frequency Desk

At a festival, wireless microphones on neighboring stages can ruin each other's sound. The desk is
an HTTP service on Postgres that prevents that. Coordinators approve bands of frequencies for each
stage. Sound engineers then claim frequencies for their stages, and the desk grants only those that
won't interfere.

A frequency that's in use, on any stage, is a *carrier*. Transmitters also mix with each other, and
make false signals called *phantoms*. Carriers `a`, `b` and `c` make them at `2a − b` and at
`a + b − c`. Coordinators set two *limits* for the whole site: carriers have to be at least the
*spacing* apart, and a phantom has to miss every other carrier by more than the *margin*. A site
that keeps to both is *clean*.

A claim is granted if it's in one of its stage's bands and leaves the site clean. A site holds at
most 500 active claims. NOTES.md has the rules that must always hold, and some finer points.

**Take care on a site that mixes VHF and UHF.** A phantom below zero isn't folded back. So 170, 520
and 180 MHz are all granted, though a real 2 × 170 − 520 mix radiates at 180 MHz.

## Claiming a frequency
The examples on this page run in order, in one shell, from the top of the project. They need Stet,
Postgres and curl. Each comment shows the reply to the command above it, though your times will
differ.

Start the server on a new database. `ADMIN_TOKEN` signs in the admin, who is the first coordinator.

    stet build
    export ADMIN_TOKEN=$(openssl rand -hex 16)
    DATA=$(mktemp -d) kit/bin/with-database tmp/main & SERVER=$!
    curl -s -o /dev/null --retry 30 --retry-delay 1 --retry-connrefused 127.0.0.1:8080/healthz
    as() { token=$1 route=$2; shift 2; curl -s -w '\n' "127.0.0.1:8080$route" -H "Authorization: Bearer $token" "$@"; }

As the admin, add a stage and approve a band for it. Then add an engineer, put her on that stage and
issue her a token.

    as $ADMIN_TOKEN /stages --json '{"name": "Main"}'
    # {"id":1,"name":"Main"}
    as $ADMIN_TOKEN /stages/1/bands --json '{"low_khz": 470000, "high_khz": 608000}'
    # {"id":1,"stage_id":1,"low_khz":470000,"high_khz":608000}
    as $ADMIN_TOKEN /accounts --json '{"name": "Ann", "role": "engineer"}'
    # {"id":2,"name":"Ann","role":"engineer"}
    as $ADMIN_TOKEN /stages/1/engineers/2 -X PUT
    ANN=$(as $ADMIN_TOKEN /accounts/2/token -X POST | cut -d '"' -f 4)

Ann claims 500 and 502 MHz. She's refused 504 MHz, because those two make a phantom at
2 × 502 − 500.

    as $ANN /stages/1/claims --json '{"frequency_khz": 500000}'
    # {"id":1,"stage_id":1,"engineer_id":2,"frequency_khz":500000,"claimed_at":"…","label":null}
    as $ANN /stages/1/claims --json '{"frequency_khz": 502000}'
    # {"id":2,"stage_id":1,"engineer_id":2,"frequency_khz":502000,"claimed_at":"…","label":null}
    as $ANN /stages/1/claims --json '{"frequency_khz": 504000}'
    # {"error":"that would intermodulate with frequencies in use","code":"intermodulation"}

A coordinator can ask which claims are in a frequency's way, and why. Those are its *blockers*.

    as $ADMIN_TOKEN '/blockers?frequency_khz=504000'
    # {"blockers":[
    #   {"claim_id":1,"frequency_khz":500000,"stage_id":1,"stage_name":"Main","engineer_id":2,"engineer_name":"Ann","label":null},
    #   {"claim_id":2,"frequency_khz":502000,"stage_id":1,"stage_name":"Main","engineer_id":2,"engineer_name":"Ann","label":null}],
    #  "too_close_khz":[],
    #  "phantoms":[
    #   {"added_khz":[502000,502000],"subtracted_khz":504000,"phantom_khz":500000,"victim_khz":500000},
    #   {"added_khz":[502000,502000],"subtracted_khz":500000,"phantom_khz":504000,"victim_khz":504000}]}

**Blockers take no account of bands.** A frequency that has none may still be out of band for a
stage.

## Racks
An engineer can have the desk choose the frequencies for a whole *rack* of microphones, by saying
what each can tune to. Here Ann exchanges her two claims for such a rack.

    as $ANN /stages/1/racks --json '{"replaces": [1, 2], "mics": [
      {"low_khz": 470000, "high_khz": 608000, "step_khz": 25, "label": "Lead vocal"},
      {"low_khz": 470000, "high_khz": 608000, "step_khz": 25}]}'
    # {"claims":[
    #   {"id":3,"stage_id":1,"engineer_id":2,"frequency_khz":470000,"claimed_at":"…","label":"Lead vocal"},
    #   {"id":4,"stage_id":1,"engineer_id":2,"frequency_khz":470300,"claimed_at":"…","label":null}]}

- `mics` has 1 to 32 microphones. Each tunes to `low_khz` and each step above it, up to and
  including `high_khz`, which has to make 1 to 20,000 tunings.
- `avoid` may have up to 50 ranges `{low_khz, high_khz}`, edges included, where you hear noise.
- `replaces` may have distinct ids of this stage's claims, to give up in exchange. Any other id gets
  404.

The rack is granted whole, and the replaced claims released, or nothing changes. Its claims are
ordinary ones, in the order listed. Microphones with the fewest tunings are placed first, and each
gets its lowest tuning that fits. A refusal is 409 `site_full` if the site would have over 500
claims. Otherwise it names the first microphone that can't be placed, counting from 1 in your list,
with `out_of_band` if none of its tunings is in the stage's bands, and else `no_room`.

**A refusal doesn't prove that no arrangement exists.** No choice is revisited, so the same
microphones may fit in another order, or with other ranges.

## Handovers
When a guest walks to another stage with their microphone on, a coordinator hands its claim over.
Here the admin sets up a second stage for Bob, and hands him the lead vocal.

    as $ADMIN_TOKEN /stages --json '{"name": "Tent"}'
    # {"id":2,"name":"Tent"}
    as $ADMIN_TOKEN /stages/2/bands --json '{"low_khz": 470000, "high_khz": 608000}'
    # {"id":2,"stage_id":2,"low_khz":470000,"high_khz":608000}
    as $ADMIN_TOKEN /accounts --json '{"name": "Bob", "role": "engineer"}'
    # {"id":3,"name":"Bob","role":"engineer"}
    as $ADMIN_TOKEN /stages/2/engineers/3 -X PUT
    as $ADMIN_TOKEN /claims/3/handover --json '{"stage_id": 2, "engineer_id": 3}'
    # {"id":3,"stage_id":2,"engineer_id":3,"frequency_khz":470000,"claimed_at":"…","label":"Lead vocal"}

The reply is the claim, with the same id, frequency, label and `claimed_at`. The frequency is never
free in between, and from then on it's an ordinary claim of the new stage. The engineer has to work
that stage, and **the stage needs an approved band for the frequency**, so approve one first if it
has none.

The stage may be the one that it's on already, as at a change of shift. If the engineer is the same
too, the reply is 200 and nothing changes. A handover works on a full site.

That's the last request on this page, so stop the server.

    kill $SERVER

## Routes
Frequencies are whole kilohertz, from 1 to 100,000,000. Each route takes a bearer token.

| Route | Who | What it does |
|-|-|-|
| `GET /me` | anyone signed in | Shows their account |
| `GET`, `POST /accounts` | coordinator | Lists accounts, or adds `{name, role}`, an `engineer` or a `coordinator` |
| `POST`, `DELETE /accounts/:id/token` | coordinator | Issues a token in place of the last one, or revokes it |
| `GET /stages` | anyone signed in | Lists an engineer's own stages, or all for a coordinator |
| `POST /stages` | coordinator | Adds `{name}` |
| `GET /stages/:id/engineers` | coordinator | Lists who works the stage |
| `PUT`, `DELETE /stages/:id/engineers/:id` | coordinator | Assigns or removes an engineer |
| `GET /stages/:id/bands` | its engineers, coordinator | Lists its approved bands |
| `POST /stages/:id/bands` | coordinator | Approves `{low_khz, high_khz}` |
| `DELETE /stages/:id/bands/:id` | coordinator | Withdraws a band, or is 409 if a claim needs it |
| `GET /limits` | anyone signed in | Shows `{spacing_khz, margin_khz}`, which are at first 300 and 100 |
| `PUT /limits` | coordinator | Sets both, or is 409 `claims_conflict` if active claims would break them |
| `POST /stages/:id/claims` | its engineers | Claims `{frequency_khz, label}`, or is 409 `out_of_band`, `too_close`, `intermodulation` or `site_full` |
| `POST /stages/:id/racks` | its engineers | Finds and claims a whole rack, and gives `{claims}` |
| `POST /stages/:id/racks/preview` | its engineers, coordinator | Gives the `{frequencies_khz}` that the rack would get, or its refusal. It saves and reserves nothing |
| `GET /claims?stage_id=` | anyone signed in | Lists the active claims of the stages that they see, or of one, as below |
| `DELETE /claims/:id` | its stage's engineers, coordinator | Releases it |
| `POST /claims/:id/handover` | coordinator | Hands it to `{stage_id, engineer_id}`, or is 409 `not_on_crew` or `out_of_band` |
| `GET /blockers?frequency_khz=` | coordinator | Lists the claims in the way, with their stages and engineers, and the reasons |

A `label`, such as "Lead vocal", is optional. Like a name, it has 1 to 100 characters and can't be
blank, but it needn't be unique. Every claim and blocker shows one, which is null if it has none.

A list is `{items, next}`: pass `next` as `?after=` for the following page. An error is `{error}`,
and most 409s have a `code` too. `GET /healthz` needs no token, and stays 200 while the database is
down.

`GET /claims` is 400 if its `stage_id` is empty, or if its query has any name but `stage_id`,
`after` and `limit`. Otherwise it's 404 for a stage that doesn't exist, or that the engineer doesn't
work.

## Retries
To retry a write safely, send it with an `Idempotency-Key` header. A retry changes nothing.
- The retry of a claim, a rack or a handover gets the first reply while each claim in it has the
  stage and the engineer that it shows. That includes a claim that was handed away and then back.
  Once one is released or in other hands, the retry gets 409 `already_done`. So does that of an
  engineer who has left the stage.
- Any other write's retry gets its first reply, whatever has happened since. So a band's gets 201
  though it's been withdrawn, and a revocation's gets 204 though there's a new token.
- **Each new write needs a new key,** even if it looks the same, as a second revocation does.
- A request for a token ignores the key, and issues a new one each time. A coordinator who renews
  their own token and loses the reply needs another coordinator to issue one.

## Running it for a festival
`stet release` writes the server to out/main. It needs Postgres 14 or later, and creates its own
tables. Any number of copies can share one database.

| Setting | What it is |
|-|-|
| `DATABASE_URL` | The database, such as `postgres://desk@localhost/desk` |
| `ADMIN_TOKEN` | The admin's token. The server doesn't start without one of at least 16 bytes |
| `HOST`, `PORT` | Where it listens, which is 127.0.0.1 and 8080 by default |
| `SQL_POOL` | The most connections that a copy opens, which is 24 by default |

Writes to the site take turns, and each keeps a connection while it waits. **So with over 20 writers
at once on a copy, most reads wait too.** With 500 claims, a grant was timed at 25 to 50 ms, and the
largest rack at up to 2 s. When 16 engineers all kept sending such racks, each waited up to 22 s.

## What's proved
`stet prove` shows that these rules hold for all frequencies and limits.

- On a clean site, a claim is granted exactly when it's in band, the site stays clean with it, and
  the site has fewer than 500 claims.
- New limits are saved exactly when the site is clean under them.
- A rack is only saved if all of it is in band, and it keeps a clean site clean and within 500
  claims, counting the replaced claims as gone.
- On a clean site, a rack's microphones are placed as described above. It's only refused if a
  replaced claim isn't found, the site would be too full, or a microphone has no tuning that fits.
  A preview is worked out by the same function, and writes nothing.
- A handover is only saved if the new stage has a band for the frequency and the engineer was found
  on its crew. Once the claim, the stage and the account are found, it's refused for nothing else.
- The blockers are all the claims that are in the way and no others, with all the reasons. With
  those claims gone, a clean site would stay clean with that frequency.
- A claim, a rack or new limits are reported as a success just when they were saved. Those, and
  handovers, are only saved on what the request read after it took its turn.
- No route writes until its transaction has run the check of the token. That this check refuses a
  revoked one is only tested.

The proofs have limits. They start once the caller is let in and the request is read. They stop at
the SQL, so they go by what a request read from the database, and "saved" means sent to it. Any
request can still fail if the database fails or refuses it, or if it runs out of time. "Clean"
leaves out phantoms below zero, as the warning at the top says.

Postgres also checks the main rules at every commit, whichever program sends it. Those checks
include the bands, the spacing and the phantoms, and the top of src/database.stet lists them all.

## What's only tested
`stet test --scripts` tests the rest, often against a slow, plain model of the desk.

- The SQL finds and changes the right rows, and the database's own checks say what the spec does.
- Sign-in works, and each caller sees and changes only what they may. An engineer gets the same
  replies whichever other stage holds a frequency, though how long those take isn't compared.
- Replies have the right JSON, words and codes. That includes retries, filters on the list of
  claims, each blocker's stage and engineer, and the 503 while the database is down.
- A turn keeps other writes out, so of two that conflict, just one succeeds. No write lands once a
  revocation, a removal from a stage or a handover has ended the permission that it needs.
- Nobody sees part of a rack. A handover changes only the stage and the engineer, and never leaves
  the frequency free.
- The largest rack on a full site is answered within ten seconds, even while 16 engineers keep
  claiming and releasing.

test/festival.py runs races and a full site through two real copies of the server. The scripts in
slow/ take too long for `stet test`, so run them by hand after `stet build`, each on a new database.

    DATA=$(mktemp -d) PORT=8180 PROGRAM=tmp/main kit/bin/with-database slow/busy_site.py
    DATA=$(mktemp -d) PORT=8180 PROGRAM=tmp/main kit/bin/with-database slow/refilled_site.py
