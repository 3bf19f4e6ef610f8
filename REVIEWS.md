# Reviews

## 2027-01-06, of 734e7ae
One bug, which stalls the desk on an unusual site. No wrong grant, wrong blocker, lost claim or
access to another stage's claims was seen.

### Bug: valid new limits can time out, and hold up other writes for 30 seconds
**Input.** Use `stet run` with a new database (Postgres 15). Only HTTP requests are needed. Let f(k)
be 470000 + 100 × (1006k + k² mod 503), as in test/festival.py.
1. Add a stage with the band 1–100000000, and an engineer. Set spacing 1 and margin 40.
2. Claim f(0) to f(498) in order, in racks of up to 32 microphones with one tuning each.
3. Release all but the last, 50571300, as at the end of a day. Wait about a minute, until Postgres
   has vacuumed `claim` by itself (`last_autovacuum` in `pg_stat_user_tables`).
4. Straight after that, claim f(0) to f(497) again in the same way, and then 50571303.
5. Send `PUT /limits` with `{"spacing_khz": 2, "margin_khz": 45}`. A second later, release f(0) as
   the admin, and send a rack of one microphone for f(1) that replaces the claim at f(1).

**Right answer.** 200, 204 and 201, in about a second. The site is clean under those limits, and
README.md gives 0.1 to 0.6 s for new limits with 500 claims. NOTES.md gives even the largest rack
ten seconds, besides its wait for other racks, and there were none.

**What it did.** The limits got 503 after 31 s ("it may have been done, so check before you try
again"), and weren't set. The rack got 503 after 30 s. The release took 30 s to get its 204. Reads
still worked. That was seen on a used database and on a new one. An immediate retry of the limits
also got 503 after 31 s. The next, over a minute after step 4, got 200 in 0.4 s on a site that
differed only by that one release.

**How far it reaches.** With 251 claims, the limits took 11 s and the rack behind them 10.2 s. It
didn't happen if step 3 released every claim, or without the claim at 50571303. That one is within
the margin of its neighbor, which the default limits wouldn't allow.

### For the owner to decide
Each of these was tried, and agrees with NOTES.md, but could hurt a user.
- **A retry can report what's no longer so.** Ann's keyed retry of her claim gets 201 and names her
  stage after it's been handed to another, so she may switch on over their microphone. A handover's
  retry names Tent though the claim has since gone back to Main, and a band's gets 201 though it's
  been withdrawn. Should they get 409?
- **A handover can get 200 with an engineer who can't act on the claim:** one whose token is revoked,
  or its present engineer after they've left the stage. Should it be refused?
- **No blockers doesn't mean that a frequency can be claimed.** The report takes no account of bands,
  and doesn't say so.

These are already settled, and still behave as described:
- 170, 520 and 180 MHz are all granted, though they interfere. So are 174, 200, 560 and 186 MHz,
  where the phantom below zero comes from three carriers.
- One engineer's rack of 26 can take all the room in 470–608 MHz, at steps of 25 kHz.
- A token that a coordinator issued for someone else still works once their own is revoked.
- A preview whose body ended a second after its token's revocation was still answered.

### What else was tried
- About 12,000 random claims, racks, previews, releases, handovers, limits and questions about
  blockers, against a separate model, including at both ends of the range. All agreed.
- About 25,000 keyed writes from 24 callers through two servers, one of which was killed 22 times.
  The site was clean at every look, and ended with just what was granted and not released.
- A restart of the server and the database, cut database connections, and one key sent 16 times at
  once, with another body, by a stranger and after its engineer's removal.
- Wrong tokens, other stages' ids, odd numbers, names, labels and cursors, and paging 1,201 bands.
- Slow bodies across a handover or a revocation, which saved nothing. If the body ends 3 s or more
  after the revocation, the server library answers 503 rather than 401.
- Full sites, a rack that replaces 499 claims, and 48 previews at once with the largest margin.

## 2027-01-06, of ec4a32d
The code is the same as above, and this review looked where that one didn't. It found two bugs, both
on a nearly full site with busy writers. No wrong grant, lost claim or access to another stage's
claims was seen. The bug above wasn't tried again.

### Bug: on a busy site, the largest rack can take 30 seconds, or time out
**Input.** Use the release build with a new database (Postgres 15, four cores). Let f(k) be
49000000 + 100 × (1006k + k² mod 503), as in test/festival.py's `fill_with_racks`.
1. Set spacing 300 and margin 99. Add 34 stages, each with the band 1–100000000 and its own engineer.
2. One of them claims f(32) to f(467), and 32 others claim one each of f(468) to f(499).
3. The engineers of the highest 16 each keep releasing their claim and claiming it again, without a
   pause. They send single claims, and no racks.
4. Two seconds later, the remaining stage sends a rack of 32 microphones. Microphone k, from 0, tunes
   from f(k) − 19999s to f(k) in steps of s. That's 1181 for k = 4, 6, 12, 21, 28 and 31, and 1201
   for the rest.

**Right answer.** 201 within ten seconds. NOTES.md promises that of the largest rack on a nearly full
site, besides its wait for other racks that arrive with it, and there were none. It also says that
other writes are made to wait if the rack keeps losing to them. Without step 3, it takes 1.5 s.

**What it did.** Four of eight tries were late, at 11.6, 18.0, 18.6 and 29.4 s. During the last of
those, another engineer's valid claim got 503 after 30 s.

**How far it reaches.** Four busy engineers are enough if the rack is sent again as soon as it's
answered, replacing the 32 claims that it last got. Four in a row took 6.0, 11.0, 11.9 and 10.4 s. On
`stet build`'s program and a used database, with 50 `avoid` ranges that rule nothing out, two of four
got **503 after 31 s**, and the others took 12 and 19 s. There, eight engineers who each paused a
second between requests still made it take 14 s, but only 5 s on the release build. With steps of 1,
which is the rack that test/festival.py races against other writes, it never took over 8 s.

### Bug: a valid single claim sometimes gets 500 on that site
**Input.** As above, with 8 or 16 busy engineers, and the racks sent one after another. It also
happened with steps of 1. The request is one of step 3's claims, for a frequency that's free.

**Right answer.** 201, by rule 5 in NOTES.md. The database was up, and the claim hadn't waited out
its 30 seconds.

**What it did.** It got 500, "this needs more CPU time than a request's limit of 250 ms: it may have
been done, so check before you try again". Nothing was saved, and a retry got 201. It's rare: three
times in several thousand claims, one of them on the release build. It wasn't seen without racks.

### For the owner to decide
- **A keyed retry of a revocation gets 204 while the account has a working token,** if one was issued
  in between. That agrees with NOTES.md, and belongs with the stale retries above.
- **A coordinator who renews their own token and loses the reply is locked out,** since the retry
  gets 401. Another coordinator has to issue one. Should README.md warn of that?
- **A mistaken filter on `GET /claims` gets 200.** A stage that doesn't exist looks empty, and
  `?stage=1` or an empty `?stage_id=` lists every stage that the caller sees. So a coordinator's script
  that clears one stage could clear the site. Should those get 404 and 400?

### What else was tried
- Forty races each: withdrawing both bands that cover a claim, a handover against its band's
  withdrawal, two handovers that swap stages, two racks that replace one claim, and two coordinators
  who revoke each other. All were answered as if they took turns.
- 32 engineers sending small racks and releases in 470–608 MHz, at the default limits. None of about
  8,000 requests got a 5xx or took over 1.5 s.
- Upgrading from 1665e02, which has no racks or labels, with both builds running at once, a keyed
  retry across them and a handover behind the old one's back, and then going back to it.
- Restoring a `pg_dump`, changing `ADMIN_TOKEN`, and README.md's first steps and rack as written.
- Hanging up at six moments of a full site's rack and retrying under its key, a retry under a new
  token, one key on two paths, and one key on a preview and then its rack.
- An engineer of two stages replacing one's claim from the other, megahertz in place of kilohertz,
  misspelled and repeated fields, and a rack's body of 56 KB.
