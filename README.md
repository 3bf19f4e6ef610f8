# Wireless Microphone Frequency Desk

An HTTP service on Postgres where a festival's sound engineers claim wireless microphone
frequencies. A claim is granted only if it's in a band approved for its stage and leaves the site
*clean*: all carriers, on all stages, keep the spacing, and no third-order phantom (`2a − b` or
`a + b − c`) lands within the margin of another carrier. NOTES.md has the rules.

**Take care on a site that mixes VHF and UHF.** A phantom below zero isn't folded back. So 170, 520
and 180 MHz are all granted, though a real 2 × 170 − 520 mix radiates at 180 MHz.

## Running it
Build it with `stet release`, which writes the server to out/. It needs Postgres 14 or later, and
creates its own tables. Any number of copies can share one database.

    export ADMIN_TOKEN=$(openssl rand -hex 16)    # the first coordinator's token
    DATABASE_URL=postgres://desk@localhost/desk out/main

It listens on `HOST` and `PORT`, which are 127.0.0.1 and 8080 by default. With the same
`ADMIN_TOKEN`, set up a stage and an engineer, and claim a frequency:

    as() { token=$1 path=$2; shift 2; curl -s -w '\n' "127.0.0.1:8080$path" -H "Authorization: Bearer $token" "$@"; }
    as $ADMIN_TOKEN /stages --json '{"name": "Main"}'
    as $ADMIN_TOKEN /stages/1/bands --json '{"low_khz": 470000, "high_khz": 608000}'
    as $ADMIN_TOKEN /accounts --json '{"name": "Ann", "role": "engineer"}'
    as $ADMIN_TOKEN /stages/1/engineers/2 -X PUT
    ANN=$(as $ADMIN_TOKEN /accounts/2/token -X POST | cut -d '"' -f 4)

    as $ANN /stages/1/claims --json '{"frequency_khz": 500000}'    # granted
    as $ANN /stages/1/claims --json '{"frequency_khz": 502000}'    # granted
    as $ANN /stages/1/claims --json '{"frequency_khz": 504000}'    # 409, as 2 × 502 − 500 is 504
    as $ADMIN_TOKEN '/blockers?frequency_khz=504000'

## Routes
Frequencies are whole kilohertz, from 1 to 100,000,000. Each route takes a bearer token.

| Route | Who | What it does |
|-|-|-|
| `GET /me` | anyone signed in | Shows their account |
| `GET`, `POST /accounts` | coordinator | Lists accounts, or adds `{name, role}`, an `engineer` or a `coordinator` |
| `POST`, `DELETE /accounts/:id/token` | coordinator | Issues a token in place of the last one, or revokes it |
| `GET /stages` | anyone signed in | Lists an engineer's own stages, or all for a coordinator |
| `POST /stages` | coordinator | Adds `{name}` |
| `GET /stages/:id/engineers` | coordinator | Lists who works the stage |
| `PUT`, `DELETE /stages/:id/engineers/:id` | coordinator | Assigns or removes an engineer |
| `GET /stages/:id/bands` | its engineers, coordinator | Lists its approved bands |
| `POST /stages/:id/bands` | coordinator | Approves `{low_khz, high_khz}` |
| `DELETE /stages/:id/bands/:id` | coordinator | Withdraws a band, or is 409 if a claim needs it |
| `GET /limits` | anyone signed in | Shows `{spacing_khz, margin_khz}`, at first 300 and 100 |
| `PUT /limits` | coordinator | Sets both, or is 409 `claims_conflict` if active claims would break them |
| `POST /stages/:id/claims` | its engineers | Claims `{frequency_khz, label}`, or is 409 `out_of_band`, `too_close`, `intermodulation` or `site_full` |
| `POST /stages/:id/racks` | its engineers | Finds and claims a whole rack, as below, and gives `{claims}` |
| `POST /stages/:id/racks/preview` | its engineers, coordinator | Gives the `{frequencies_khz}` that the rack would get, or its refusal. It saves and reserves nothing |
| `GET /claims?stage_id=` | anyone signed in | Lists the active claims of the stages that they see, or of one |
| `DELETE /claims/:id` | its stage's engineers, coordinator | Releases it |
| `POST /claims/:id/handover` | coordinator | Hands it to `{stage_id, engineer_id}`, as below, or is 409 `not_on_crew` or `out_of_band` |
| `GET /blockers?frequency_khz=` | coordinator | Lists the claims in the way, with their stages and engineers, and the reasons |

A `label`, such as "Lead vocal", is optional. Like a name, it has 1 to 100 characters and can't be
blank, but it needn't be unique. Every claim and blocker shows one, which is null if it has none.

A list is `{items, next}`: pass `next` as `?after=` for the following page. An error is `{error}`,
and most 409s have a `code` too. To retry a write safely, send it with an `Idempotency-Key` header.
A request for a token ignores that, and issues a new one each time. `GET /healthz` needs no token,
and stays 200 while the database is down.

## Racks
To have the desk choose the frequencies, say what each microphone can tune to:

    as $ANN /stages/1/racks --json '{"replaces": [1, 2], "mics": [
      {"low_khz": 470000, "high_khz": 608000, "step_khz": 25, "label": "Lead vocal"},
      {"low_khz": 470000, "high_khz": 608000, "step_khz": 25}]}'    # 470000 and 470300

- `mics` has 1 to 32 microphones. Each tunes to `low_khz` and each step above it, up to and including
  `high_khz`, which has to make 1 to 20,000 tunings.
- `avoid` may have up to 50 ranges `{low_khz, high_khz}`, edges included, where you hear noise.
- `replaces` may have distinct ids of this stage's claims, to give up in exchange. Any other id gets
  404.

The rack is granted whole, and the replaced claims released, or nothing changes. Its claims are
ordinary ones, in the order listed. Microphones with the fewest tunings are placed first, and each
gets its lowest tuning that fits. A refusal is 409 `site_full` if the site would have over 500
claims. Otherwise it names the first microphone that can't be placed, counting from 1 in your list,
with `out_of_band` if none of its tunings is in the stage's bands, and else `no_room`.

**A refusal doesn't prove that no arrangement exists.** No choice is revisited, so the same
microphones may fit in another order, or with other ranges.

## Handovers
When a guest walks to another stage with their microphone on, a coordinator hands its claim over:

    as $ADMIN_TOKEN /claims/3/handover --json '{"stage_id": 2, "engineer_id": 3}'

The reply is the claim, with the same id, frequency, label and `claimed_at`. The frequency is never
free in between, and from then on it's an ordinary claim of the new stage. The engineer has to work
that stage, and **the stage needs an approved band for the frequency**, so approve one first if it
has none.

The stage may be the one that it's on already, as at a change of shift. If the engineer is the same
too, the reply is 200 and nothing changes. A handover works on a full site.

## What's proved
These hold for all frequencies and limits, in any call that returns.
- On a clean site, the radio check accepts a frequency exactly when it's in one of the bands and the
  site is still clean with it. It also gives the right reason for a refusal. That reason's words and
  code are only tested.
- The check of new limits passes exactly when the site is clean under them.
- Going by what the same transaction read, a claim is only saved if it's in band and keeps a clean
  site clean, and new limits only if the site is clean under them. No two claims rely on one read,
  and no transaction both adds a claim and sets the limits.
- Unless the database fails, their handlers succeed just when they've sent the claim or the limits
  to be saved, and answer with that claim or those limits.
- Once its engineer is let in, a claim is only refused if it's out of band, the site wouldn't be
  clean with it, the site has 500 claims already, or the database fails or refuses to save it.
  Likewise, a coordinator's limits are sent to be saved whenever the site is clean under them.
- On a clean site, each of a rack's microphones gets its lowest tuning that's in band, isn't avoided
  and keeps the site clean, taking those with the fewest tunings first, and ties as listed. Placing
  only fails at the first that has no such tuning, and gives the right reason. The refusal's words,
  number and code are only tested.
- Going by what the same transaction read, a rack is only saved if all of it is in band, and if it
  keeps a clean site clean and within 500 claims, once the replaced claims are gone. No two racks
  rely on one read, and a transaction that saves one doesn't set the limits or add a single claim.
- A rack and a preview get their frequencies from the same function. Once the caller is let in and
  the body is read, that only refuses if a claim in `replaces` isn't found, the site would have over
  500 claims, placing fails, or the database does. Finding the replaced claims is only tested, and so
  is saving the rack whole, with each label on the right claim.
- Going by what the same transaction read, a handover is only saved if the new stage has a band for
  the frequency, and the engineer was found on its crew. Looking up the crew is only tested.
- Once the caller is let in and the claim, stage and account are found, a handover is only refused
  for the crew or the bands, or if the database fails. It answers with the claim that it saved, or
  with one that already had that stage and engineer. The refusals' words and codes are only tested.
- The report on blockers has every claim that's in the way and no others, with every carrier that's
  too close and every phantom that the frequency would cause or suffer. It shows each phantom's
  carriers and frequency correctly, and repeats nothing if the rows that it was given don't.
- Without the carriers that the search for blockers names, a clean site has room for that frequency.
- No handler writes until the same transaction has checked the caller's token again. That the
  check refuses a revoked token, and makes a revocation wait, is only tested.

The proofs stop at the SQL. They know which functions were called and with what, but not which rows
a statement reads or changes. So that the *saved* site is clean isn't proved, and is checked at run
time instead.

The compiler also checks that only thirteen functions write, and which of them may call the functions
in src/access.stet that open the claims or the limits for writing. A new function there would get
past that. It checks too that the handler of a claim only reaches the database to load the site,
load its stage's bands and save the claim. A rack's handler also loads the claims that it replaces,
and a preview's only does the loading. The site that they load doesn't say whose a frequency is. A
handover's handler only writes through the function that saves it.

## What's checked at run time
Whichever route or program sends it, Postgres refuses a commit that:
- leaves two claims closer than the spacing, or a claim outside its stage's bands
- adds a claim or sets a margin that puts a phantom within the margin of another carrier
- adds a claim for an engineer who doesn't work that stage, or hands one over to them
- changes a claim's frequency, or deletes the limits.

Writers take turns at those checks, so of two that conflict, at most one commits. The handlers'
transactions are also serializable, which is how the loser gets a refusal with its reason. The
migration that adds the checks stops the server from starting if the saved claims already
interfere, so release those through the earlier build first.

## What's only tested
- That the database's checks say what the spec does. They're compared with a slow, plain model, by
  statements that go round the handlers, at read committed.
- That the SQL reads and writes the right rows, including each blocker's stage and engineer. Grants,
  racks, previews, blockers and their reasons are compared with the model, and so is a desk whose
  crews, bands and limits keep changing while its claims are handed over.
- Races: claims and racks against each other, against new limits and against a band's withdrawal, a
  claim, a rack or a release against its engineer's removal, and each write against the end of its
  token. test/festival.py also races 32 engineers across two real copies of the server, removes busy
  engineers, revokes a coordinator who keeps renewing their token, and fills the site.
- That nobody sees part of a rack, even if it's cut short, and what its retry gets.
- That a handover changes only the stage and the engineer, never leaves the frequency free, and
  changes nothing if it's refused, and what its retry gets.
- That a release or a rack of the old stage doesn't land after a handover, even if it began before.
  Handovers are also raced against each other, the withdrawal of the new stage's band and the new
  engineer's removal.
- That the largest rack on a full site is answered within ten seconds, and that it's still granted
  while others keep claiming and releasing, or handing claims over.
- Sign-in, and who may see and change what.
- That a claim or a question about blockers gets 503 while the database is down.
- That an engineer is sent the same replies, refusals included, whichever other stage holds a
  frequency. How long they take isn't compared.

Timed by hand with 500 claims, a refusal or a handover takes about 10 ms, a grant 25 ms, and new
limits 0.1 to 0.6 s. Most of the last two is the database's own check, which grows with the square
of the claims.

On that site, the largest rack takes about 0.7 s, of which 0.5 s is that check, and its preview 0.15
to 0.3 s. While four engineers claimed and released without a pause, it took up to 4.5 s, and
while four claims were handed over without a pause, about 6 s. Racks that arrive together take
turns, so the last of 15 such racks waited 9 to 10 s.
