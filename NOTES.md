# Notes

## Open questions about the spec
None.

## Rules that must always hold
1. No two frequencies in use are closer than the spacing, whichever stages they're on.
2. No phantom signal lands within the margin of a frequency in use, be it the newcomer's or one that
   was there first.
3. Every frequency in use is inside a band that's approved for its stage, even after a handover.
4. Of claims that conflict, at most one succeeds, even if they arrive at the same moment.
5. A claim that breaks none of those rules is granted.
6. A coordinator who asks what blocks a frequency is told of every claim in the way, and no others.
7. Only a stage's own engineers claim for it, no other engineer releases its claims, and only
   coordinators change the bands and the rules, or hand a claim over. Once an engineer's removal from
   a stage has been answered, no claim or release of theirs is saved for it, and no handover to them,
   even one that was already under way.
8. Once a token's revocation or replacement has been answered, no write that came with it is saved,
   even one that was already under way. A rack is such a write, here and in rule 7, and so is a
   handover.
9. A rack is granted whole, with the claims that it replaces released, or nothing changes. Nobody
   ever sees part of one.
10. Rules 1 to 4 hold after any rack, including among its own microphones. Racks and claims that
    arrive at the same moment are answered as if they took turns.
11. A rack's microphones are placed one at a time: those with the fewest tunings first, counted
    before bands and `avoid`, and ties as they're listed. Each gets its lowest tuning that isn't
    avoided and that a single claim would be granted, with the replaced claims gone and the earlier
    microphones in place. No choice is revisited.
12. A preview gives what the rack would get on the same site, and saves and reserves nothing.
13. Neither a rack nor a preview tells an engineer who holds another stage's frequency, or its label.
14. A handover changes only a claim's stage and engineer. It never leaves the frequency free, even
    for a moment, and one that's refused changes nothing.
15. Once a handover has been answered, an engineer who doesn't work the new stage can't release or
    replace that claim, even by a request that was already under way.
16. No retry shows a claim with a stage or an engineer that it no longer had when the retry was sent.
17. A filter on the list of claims is obeyed or refused, and never ignored.
18. While the database is up, even on a full site with 16 busy engineers, no valid claim, release,
    rack or change of limits gets a 5xx. The largest rack is answered within ten seconds, besides
    its wait for other racks.

## Other rules that a user would notice
- The spacing and the margin are the same for the whole site.
- Two carriers may be exactly the spacing apart. A phantom that's exactly the margin away is a
  conflict, so a margin of 0 still refuses a direct hit.
- A phantom's victim is never one of the carriers that make it.
- A phantom below zero isn't folded back, so 2 × 170 − 520 MHz doesn't land on 180 MHz.
- Only claims are carriers. The desk knows of no others, such as a TV station.
- New limits, or a band's withdrawal, are refused until the claims that they'd break are released.
- A band includes both of its edges, and only the carrier has to be inside it. Bands may overlap,
  on one stage or across stages.
- A claim lasts until it's released. It's then deleted, so there's no history.
- A claim belongs to its stage. It stays active if its engineer leaves the stage or loses their
  token, since the microphone may still be on.
- Ending a token, or removing an engineer from a stage, waits for a write of theirs that has already
  reached the database. So one account's writes take turns, except the admin's. A handover takes
  its turn with the new engineer's writes too, and with their removal from the new stage.
- A read, which includes a preview, is only checked as it arrives. So by sending one slowly, a
  caller can see data from some seconds after their token ended.
- Coordinators are fully trusted. One can add coordinators and issue anyone's token but the admin's,
  and what they've issued outlasts their own token.
- A coordinator may release any claim, but can't make one or a rack.
- A refusal tells an engineer which rule failed, and not whose claims are in the way.
- A frequency that's in use is blocked by its holder alone.
- A site holds at most 500 active claims, which is the exception to rule 5. There's no quota per
  engineer.
- A rack is checked in this order: the caller (403, or 404 for a coordinator's preview of a stage that
  doesn't exist), the body (400), the ids in `replaces` (404), the 500 claims, and then each
  microphone. An id that's listed twice is malformed, and null is the same as leaving a field out.
- Claims, racks, releases, handovers, new limits and withdrawals of bands take turns, in the order
  that they reach the database's queue. So each waits for any rack that's ahead of it, even if it's
  then refused. A request gets 503 or 504 if it hasn't been answered in two minutes.
- A handover is checked in this order: the caller (403), the body (400), the claim, the stage and the
  account (404), whether it would change anything (200), the crew (409 `not_on_crew`, which is also
  what a coordinator's account gets), and then the new stage's bands (409 `out_of_band`). So one that
  changes nothing gets 200 even if its engineer has left the stage. Its engineer needn't have a token.
- Stage names are unique as they're spelled, so "Main" and "main " are two stages. A name has up to
  100 characters. Stages and accounts can't be renamed or deleted, and an account's role is fixed.
- The admin's token can only be changed by its setting.
