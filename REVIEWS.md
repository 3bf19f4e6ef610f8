# Reviews

## 2027-01-06, of 734e7ae
One bug, which stalls the desk on an unusual site. No wrong grant, wrong blocker, lost claim or
access to another stage's claims was seen.

### Bug: valid new limits can time out, and hold up other writes for 30 seconds
**Input.** Use `stet run` with a new database (Postgres 15). Only HTTP requests are needed. Let f(k)
be 470000 + 100 × (1006k + k² mod 503), as in test/festival.py.
1. Add a stage with the band 1–100000000, and an engineer. Set spacing 1 and margin 40.
2. Claim f(0) to f(498) in order, in racks of up to 32 microphones with one tuning each.
3. Release all but the last, 50571300, as at the end of a day. Wait about a minute, until Postgres
   has vacuumed `claim` by itself (`last_autovacuum` in `pg_stat_user_tables`).
4. Straight after that, claim f(0) to f(497) again in the same way, and then 50571303.
5. Send `PUT /limits` with `{"spacing_khz": 2, "margin_khz": 45}`. A second later, release f(0) as
   the admin, and send a rack of one microphone for f(1) that replaces the claim at f(1).

**Right answer.** 200, 204 and 201, in about a second. The site is clean under those limits, and
README.md gives 0.1 to 0.6 s for new limits with 500 claims. NOTES.md gives even the largest rack
ten seconds, besides its wait for other racks, and there were none.

**What it did.** The limits got 503 after 31 s ("it may have been done, so check before you try
again"), and weren't set. The rack got 503 after 30 s. The release took 30 s to get its 204. Reads
still worked. That was seen on a used database and on a new one. An immediate retry of the limits
also got 503 after 31 s. The next, over a minute after step 4, got 200 in 0.4 s on a site that
differed only by that one release.

**How far it reaches.** With 251 claims, the limits took 11 s and the rack behind them 10.2 s. It
didn't happen if step 3 released every claim, or without the claim at 50571303. That one is within
the margin of its neighbor, which the default limits wouldn't allow.

### For the owner to decide
Each of these was tried, and agrees with NOTES.md, but could hurt a user.
- **A retry can report what's no longer so.** Ann's keyed retry of her claim gets 201 and names her
  stage after it's been handed to another, so she may switch on over their microphone. A handover's
  retry names Tent though the claim has since gone back to Main, and a band's gets 201 though it's
  been withdrawn. Should they get 409?
- **A handover can get 200 with an engineer who can't act on the claim:** one whose token is revoked,
  or its present engineer after they've left the stage. Should it be refused?
- **No blockers doesn't mean that a frequency can be claimed.** The report takes no account of bands,
  and doesn't say so.

These are already settled, and still behave as described:
- 170, 520 and 180 MHz are all granted, though they interfere. So are 174, 200, 560 and 186 MHz,
  where the phantom below zero comes from three carriers.
- One engineer's rack of 26 can take all the room in 470–608 MHz, at steps of 25 kHz.
- A token that a coordinator issued for someone else still works once their own is revoked.
- A preview whose body ended a second after its token's revocation was still answered.

### What else was tried
- About 12,000 random claims, racks, previews, releases, handovers, limits and questions about
  blockers, against a separate model, including at both ends of the range. All agreed.
- About 25,000 keyed writes from 24 callers through two servers, one of which was killed 22 times.
  The site was clean at every look, and ended with just what was granted and not released.
- A restart of the server and the database, cut database connections, and one key sent 16 times at
  once, with another body, by a stranger and after its engineer's removal.
- Wrong tokens, other stages' ids, odd numbers, names, labels and cursors, and paging 1,201 bands.
- Slow bodies across a handover or a revocation, which saved nothing. If the body ends 3 s or more
  after the revocation, the server library answers 503 rather than 401.
- Full sites, a rack that replaces 499 claims, and 48 previews at once with the largest margin.
