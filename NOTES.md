# Notes

## Rules that must always hold
1. The site stays clean. No two frequencies in use are closer than the spacing, and no phantom lands
   within the margin of one, be it the newcomer's or one that was there first. That holds across
   stages, and among a rack's own microphones. Claims and racks that arrive at the same moment are
   answered as if they took turns, so of those that conflict, at most one succeeds.
2. Every frequency in use is inside a band that's approved for its stage, even after a handover.
3. A claim that breaks neither of those rules is granted, unless the site is full.
4. A coordinator who asks what blocks a frequency is told of every claim in the way, and no others.
5. Only a stage's own engineers claim for it, no other engineer releases its claims, and only
   coordinators change the bands and the limits, or hand a claim over. Once a request that ends a
   permission has been answered, no write that needs it is saved, even one that was under way:
   - After a token's revocation or replacement, that's any write that came with the token.
   - After an engineer's removal from a stage, it's a claim, a rack or a release of theirs for that
     stage, or a handover to them there.
   - After a handover, it's the claim's release or replacement by an engineer who doesn't work the
     new stage.
6. A rack is granted whole, with the claims that it replaces released, or nothing changes. Nobody
   ever sees part of one.
7. A rack's microphones are placed one at a time: those with the fewest tunings first, counted
   before bands and `avoid`, and ties as they're listed. Each gets its lowest tuning that isn't
   avoided and that a single claim would be granted, with the replaced claims gone and the earlier
   microphones in place. No choice is revisited.
8. A preview gives what the rack would get on the same site, and saves and reserves nothing.
9. Neither a rack nor a preview tells an engineer who holds another stage's frequency, or its label.
10. A handover changes only a claim's stage and engineer. It never leaves the frequency free, even
    for a moment, and one that's refused changes nothing.
11. No retry shows a claim with a stage or an engineer that it no longer had when the retry was sent.
12. A filter on the list of claims is obeyed or refused, and never ignored.
13. While the database is up, even on a full site with 16 busy engineers, no valid claim, release,
    rack or change of limits gets a 5xx. The largest rack is answered within ten seconds, besides
    its wait for other racks.

## Other rules that a user would notice
- A phantom's victim is never one of the carriers that make it.
- Only claims are carriers. The desk knows of no others, such as a TV station.
- A band includes both of its edges, and only the carrier has to be inside it. Bands may overlap,
  on one stage or across stages.
- A stage's bands are listed by their lower edges, and then in the order that they were approved.
- A claim lasts until it's released. It's then deleted, so there's no history.
- A claim belongs to its stage. It stays active if its engineer leaves the stage or loses their
  token, since the microphone may still be on.
- Ending a token, or removing an engineer from a stage, waits for a write of theirs that has already
  reached the database. So one account's writes take turns, except the admin's. A handover takes
  its turn with the new engineer's writes too, and with their removal from the new stage.
- A read, which includes a preview, is only checked as it arrives. So by sending one slowly, a
  caller can see data from some seconds after their token ended.
- Coordinators are fully trusted. One can add coordinators and issue anyone's token but the admin's,
  and what they've issued outlasts their own token.
- A refusal tells an engineer which rule failed, and not whose claims are in the way.
- A frequency that's in use is blocked by its holder alone.
- There's no quota per engineer, so one can take all the room on the site.
- A rack is checked in this order: the caller (403, or 404 for a coordinator's preview of a stage
  that doesn't exist), the body (400), the ids in `replaces` (404), whether the site would be too
  full, and then each microphone. An id that's listed twice is malformed, and null is the same as
  leaving a field out.
- Claims, racks, releases, handovers, new limits and withdrawals of bands take turns, in the order
  that they reach the database's queue. So each waits for any rack that's ahead of it, even if it's
  then refused. A request gets 503 or 504 if it hasn't been answered in two minutes.
- A handover is checked in this order: the caller (403), the body (400), the claim, the stage and
  the account (404), whether it would change anything (200), the crew (409 `not_on_crew`, which is
  also what a coordinator's account gets), and then the new stage's bands (409 `out_of_band`). So
  one that changes nothing gets 200 even if its engineer has left the stage. Its engineer needn't
  have a token.
- Stage names are unique as they're spelled, so "Main" and "main " are two stages. Stages and
  accounts can't be renamed or deleted, and an account's role is fixed.
- The admin's token can only be changed by its setting.
- An upgrade stops the server from starting if the saved claims already interfere, so release those
  through the earlier build first. While a build that takes no turns runs beside this one, the later
  of two writes that conflict may get 500 instead of 409.
