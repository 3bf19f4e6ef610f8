# Wireless Microphone Frequency Desk

An HTTP service on Postgres where a festival's sound engineers claim wireless microphone
frequencies. A claim is granted only if it's in a band approved for its stage and leaves the site
*clean*: all carriers, on all stages, keep the spacing, and no third-order phantom (`2a − b` or
`a + b − c`) lands within the margin of another carrier. NOTES.md has the rules.

**Take care on a site that mixes VHF and UHF.** A phantom below zero isn't folded back. So 170, 520
and 180 MHz are all granted, though a real 2 × 170 − 520 mix radiates at 180 MHz.

## Running it
Build it with `stet release`, which writes the server to out/. It needs Postgres 14 or later, and
creates its own tables. Any number of copies can share one database. Each opens up to 24 connections,
or `SQL_POOL`. A write keeps one while it waits for its turn, so with over 20 writers at once on a
copy, most reads wait too.

    export ADMIN_TOKEN=$(openssl rand -hex 16)    # the first coordinator's token
    DATABASE_URL=postgres://desk@localhost/desk out/main

It listens on `HOST` and `PORT`, which are 127.0.0.1 and 8080 by default. With the same
`ADMIN_TOKEN`, set up a stage and an engineer, and claim a frequency:

    as() { token=$1 path=$2; shift 2; curl -s -w '\n' "127.0.0.1:8080$path" -H "Authorization: Bearer $token" "$@"; }
    as $ADMIN_TOKEN /stages --json '{"name": "Main"}'
    as $ADMIN_TOKEN /stages/1/bands --json '{"low_khz": 470000, "high_khz": 608000}'
    as $ADMIN_TOKEN /accounts --json '{"name": "Ann", "role": "engineer"}'
    as $ADMIN_TOKEN /stages/1/engineers/2 -X PUT
    ANN=$(as $ADMIN_TOKEN /accounts/2/token -X POST | cut -d '"' -f 4)

    as $ANN /stages/1/claims --json '{"frequency_khz": 500000}'    # granted
    as $ANN /stages/1/claims --json '{"frequency_khz": 502000}'    # granted
    as $ANN /stages/1/claims --json '{"frequency_khz": 504000}'    # 409, as 2 × 502 − 500 is 504
    as $ADMIN_TOKEN '/blockers?frequency_khz=504000'

## Routes
Frequencies are whole kilohertz, from 1 to 100,000,000. Each route takes a bearer token.

| Route | Who | What it does |
|-|-|-|
| `GET /me` | anyone signed in | Shows their account |
| `GET`, `POST /accounts` | coordinator | Lists accounts, or adds `{name, role}`, an `engineer` or a `coordinator` |
| `POST`, `DELETE /accounts/:id/token` | coordinator | Issues a token in place of the last one, or revokes it |
| `GET /stages` | anyone signed in | Lists an engineer's own stages, or all for a coordinator |
| `POST /stages` | coordinator | Adds `{name}` |
| `GET /stages/:id/engineers` | coordinator | Lists who works the stage |
| `PUT`, `DELETE /stages/:id/engineers/:id` | coordinator | Assigns or removes an engineer |
| `GET /stages/:id/bands` | its engineers, coordinator | Lists its approved bands |
| `POST /stages/:id/bands` | coordinator | Approves `{low_khz, high_khz}` |
| `DELETE /stages/:id/bands/:id` | coordinator | Withdraws a band, or is 409 if a claim needs it |
| `GET /limits` | anyone signed in | Shows `{spacing_khz, margin_khz}`, at first 300 and 100 |
| `PUT /limits` | coordinator | Sets both, or is 409 `claims_conflict` if active claims would break them |
| `POST /stages/:id/claims` | its engineers | Claims `{frequency_khz, label}`, or is 409 `out_of_band`, `too_close`, `intermodulation` or `site_full` |
| `POST /stages/:id/racks` | its engineers | Finds and claims a whole rack, as below, and gives `{claims}` |
| `POST /stages/:id/racks/preview` | its engineers, coordinator | Gives the `{frequencies_khz}` that the rack would get, or its refusal. It saves and reserves nothing |
| `GET /claims?stage_id=` | anyone signed in | Lists the active claims of the stages that they see, or of one, as below |
| `DELETE /claims/:id` | its stage's engineers, coordinator | Releases it |
| `POST /claims/:id/handover` | coordinator | Hands it to `{stage_id, engineer_id}`, as below, or is 409 `not_on_crew` or `out_of_band` |
| `GET /blockers?frequency_khz=` | coordinator | Lists the claims in the way, with their stages and engineers, and the reasons |

A `label`, such as "Lead vocal", is optional. Like a name, it has 1 to 100 characters and can't be
blank, but it needn't be unique. Every claim and blocker shows one, which is null if it has none.

A list is `{items, next}`: pass `next` as `?after=` for the following page. An error is `{error}`,
and most 409s have a `code` too. `GET /healthz` needs no token, and stays 200 while the database is
down.

`GET /claims` is 400 if its `stage_id` is empty, or if its query has any name but `stage_id`, `after`
and `limit`. Otherwise it's 404 for a stage that doesn't exist, or that the engineer doesn't work.

**Blockers take no account of bands.** A frequency that has none may still be out of band for a stage.

## Retries
To retry a write safely, send it with an `Idempotency-Key` header. A retry changes nothing.
- The retry of a claim, a rack or a handover gets the first reply while each claim in it has the
  stage and the engineer that it shows. That includes a claim that was handed away and then back.
  Once one is released or in other hands, the retry gets 409 `already_done`. So does that of an
  engineer who has left the stage.
- Any other write's retry gets its first reply, whatever has happened since. So a band's gets 201
  though it's been withdrawn, and a revocation's gets 204 though there's a new token.
- **Each new write needs a new key,** even if it looks the same, as a second revocation does.
- A request for a token ignores the key, and issues a new one each time. A coordinator who renews
  their own token and loses the reply needs another coordinator to issue one.

## Racks
To have the desk choose the frequencies, say what each microphone can tune to:

    as $ANN /stages/1/racks --json '{"replaces": [1, 2], "mics": [
      {"low_khz": 470000, "high_khz": 608000, "step_khz": 25, "label": "Lead vocal"},
      {"low_khz": 470000, "high_khz": 608000, "step_khz": 25}]}'    # 470000 and 470300

- `mics` has 1 to 32 microphones. Each tunes to `low_khz` and each step above it, up to and including
  `high_khz`, which has to make 1 to 20,000 tunings.
- `avoid` may have up to 50 ranges `{low_khz, high_khz}`, edges included, where you hear noise.
- `replaces` may have distinct ids of this stage's claims, to give up in exchange. Any other id gets
  404.

The rack is granted whole, and the replaced claims released, or nothing changes. Its claims are
ordinary ones, in the order listed. Microphones with the fewest tunings are placed first, and each
gets its lowest tuning that fits. A refusal is 409 `site_full` if the site would have over 500
claims. Otherwise it names the first microphone that can't be placed, counting from 1 in your list,
with `out_of_band` if none of its tunings is in the stage's bands, and else `no_room`.

**A refusal doesn't prove that no arrangement exists.** No choice is revisited, so the same
microphones may fit in another order, or with other ranges.

## Handovers
When a guest walks to another stage with their microphone on, a coordinator hands its claim over:

    as $ADMIN_TOKEN /claims/3/handover --json '{"stage_id": 2, "engineer_id": 3}'

The reply is the claim, with the same id, frequency, label and `claimed_at`. The frequency is never
free in between, and from then on it's an ordinary claim of the new stage. The engineer has to work
that stage, and **the stage needs an approved band for the frequency**, so approve one first if it
has none.

The stage may be the one that it's on already, as at a change of shift. If the engineer is the same
too, the reply is 200 and nothing changes. A handover works on a full site.

## What's proved
The rules below hold for all frequencies and limits. They share these gaps:
- **The proofs stop at the SQL.** They go by what a request read from the database, and "saved" means
  sent to it. That the right rows are found and changed is only tested. That the saved site stays
  clean, even when claims arrive together, is checked at run time.
- **They start once the caller is let in and the request is read.** Who may do what, and the JSON,
  words and codes of the replies, are only tested.
- **Any request can still fail** if the database fails or refuses it, or if it runs out of time.
- **"Clean" leaves out phantoms below zero,** as the warning at the top says.

Claims and limits:
- On a clean site, a claim is granted exactly when it's in one of its stage's bands, the site stays
  clean with it, and the site has fewer than 500 claims. The check tells rightly whether it's out of
  band, too close or intermodulating.
- New limits are saved exactly when the site is clean under them.
- The caller is told of success just when the claim or the limits were saved, and is shown those.
- Each claim or rack is checked against a read of the site of its own. One request never saves more
  than one of these kinds: single claims, racks and limits.

Racks:
- A rack is only saved if all of it is in band, and it keeps a clean site clean and within 500
  claims, counting the replaced claims as gone. Finding and releasing those is only tested, and so
  is saving the rack whole, with each label on the right claim.
- On a clean site, each microphone gets its lowest tuning that's in band, isn't avoided and keeps the
  site clean. Those with the fewest tunings go first, and ties go as listed.
- On a clean site, a rack is only refused if a claim in `replaces` isn't found, the site would have
  over 500 claims, or a microphone has no such tuning. Placing stops at the first of those, with the
  right reason. Its number in the message is only tested.
- A preview gets its frequencies, or its refusal, from the same function as a rack.

Handovers:
- A handover is only saved if the new stage has a band for the frequency, and the engineer was found
  on its crew. Once the claim, stage and account are found, it's refused for nothing else.
- It answers with the claim that it saved, or with one that already had that stage and engineer.
  That the frequency is never free, and that the old stage can no longer release it, is only tested.

Blockers:
- The report has every claim that's in the way and no others, with every carrier that's too close
  and every phantom that the frequency would cause or suffer. It shows each phantom's carriers and
  frequency correctly, and adds no repeats. Each blocker's stage and engineer are only tested.
- With the blockers gone, a clean site would stay clean with that frequency. A claim for it may
  still be out of band, or find the site full.

Writes:
- No route writes until the same transaction has run the token check. It's only tested that this
  check gets the caller's own token, refuses a revoked one, and makes a revocation wait. It skips the
  admin's token, which no request can revoke.
- A claim, a rack, new limits or a handover is only saved on what was read after it took its turn,
  and a release or a band's withdrawal takes a turn too. That a turn keeps the others out is only
  tested.
- Only the thirteen functions listed in src/main.stet write, and only five of them may open the
  claims or the limits for writing. A new function in src/access.stet could open them to the rest.
- A claim, a rack and a preview read only the limits, the frequencies in use, their stage's bands and
  any claims to be replaced. Those frequencies don't say whose they are.
- A preview writes nothing, and a handover only writes through the function that saves it.

## What's checked at run time
Whichever route or program sends it, Postgres refuses a commit that:
- leaves two claims closer than the spacing, or a claim outside its stage's bands
- adds a claim or sets a margin that puts a phantom within the margin of another carrier
- adds a claim for an engineer who doesn't work that stage, or hands one over to them
- changes a claim's frequency, or deletes the limits.

Writers take turns at those checks, so of two that conflict, at most one commits. The desk's own
writes also queue for one lock before they read the site, which is how the later of two gets a
refusal with its reason. An earlier build doesn't join that queue, so while one runs beside this
one, the later may get 500 instead. The migration that adds the checks stops the server from
starting if the saved claims already interfere, so release those through the earlier build first.

## What's only tested
- That the database's checks say what the spec does. They're compared with a slow, plain model, by
  statements that go round the handlers, at read committed.
- That the SQL reads and writes the right rows, including each blocker's stage and engineer. Grants,
  racks, previews, blockers and their reasons are compared with the model, and so is a desk whose
  crews, bands and limits keep changing while its claims are handed over.
- Races: claims and racks against each other, against new limits and against a band's withdrawal, a
  claim, a rack or a release against its engineer's removal, and each write against the end of its
  token. test/festival.py also races 32 engineers across two real copies of the server, removes busy
  engineers, revokes a coordinator who keeps renewing their token, and fills the site.
- What a retry gets. The model's claims, racks and handovers are retried at random later points.
- That nobody sees part of a rack, even if it's cut short.
- That a handover changes only the stage and the engineer, never leaves the frequency free, and
  changes nothing if it's refused.
- That a release or a rack of the old stage doesn't land after a handover, even if it began before.
  Handovers are also raced against each other, the withdrawal of the new stage's band and the new
  engineer's removal.
- That valid writes which overlap each succeed at their first try, and that the database reads no
  more than each pair of claims to check one, whatever its statistics say.
- That the largest rack on a full site is answered within ten seconds, even while 16 engineers keep
  claiming and releasing, or claims are handed over. slow/busy_site.py does that with the rack
  that's slowest to place, and slow/refilled_site.py times new limits on a site that's just been
  refilled.
- Sign-in, and who may see and change what.
- That each part of a query for claims is obeyed, or else the query is refused.
- That a claim or a question about blockers gets 503 while the database is down.
- That an engineer is sent the same replies, refusals included, whichever other stage holds a
  frequency. How long they take isn't compared.

The scripts in slow/ take too long for `stet test`. To run one on a new database:

    stet build
    DATA=$(mktemp -d) PORT=8080 PROGRAM=tmp/main kit/bin/with-database slow/refilled_site.py

Timed by hand with 500 claims, a refusal or a handover takes about 10 ms, a grant 25 to 50 ms, and
new limits 0.2 s. Most of the last two is the database's own check, which grows with the square of
the claims.

On that site, the largest rack takes 0.9 to 1.4 s, of which 0.8 s is that check, and its preview up
to 0.6 s. While 16 engineers claimed and released without a pause, it took up to 2 s. Other writes
to the site wait for it, so when all 16 kept sending such racks, each waited up to 22 s.
