# Notes

## Open questions about the spec
- **Can a phantom's victim be one of the carriers that make it?** The spec says "another carrier",
  so here it can't. That only matters when the margin is at least the spacing.
- **Does a phantom below zero count?** With carriers more than an octave apart, 2 × 170 − 520 MHz
  is −180 MHz, which a real transmitter radiates at 180 MHz. It's the same mix as the sum product
  2 × 170 + 180 MHz, and the spec lists no sum products. So the spec's two formulas are taken as
  written, and a phantom below zero isn't folded back. A site that mixes VHF and UHF may want both.
- **What happens to active claims when a coordinator tightens the rules or withdraws a band?** The
  spec doesn't say. The change is refused until the claims that it would break are released, so
  that no microphone loses its frequency unnoticed.
- **Are there carriers that nobody claimed,** such as a TV station? The spec's database has none,
  so "in use on site" means the active claims of every stage.
- **Should one engineer be limited?** The spec sets no limit, so there's none but the site's 500
  claims. One engineer can take them all, and the idempotency keys of their writes are kept for a
  day, at about 0.5 KB each. A quota for each stage and a rate limit would stop that, but need the
  owner's figures.
- **Is every coordinator fully trusted?** Here they are. One can add coordinators, and can issue an
  engineer's token and claim with it. What they've issued outlasts their own token, so after a leak,
  check the accounts and replace their tokens. The alternative is that only the admin issues them.
- **Must ending a token also stop a read that's under way?** A read is only checked as it arrives.
  So by sending one slowly, a caller can see data from some seconds after their token ended.
  Checking again would cost each read another query.

## Rules that must always hold
1. No two frequencies in use are closer than the spacing, whichever stages they're on.
2. No phantom signal lands within the margin of a frequency in use, be it the newcomer's or one that
   was there first.
3. Every frequency in use is inside a band that's approved for its stage.
4. Of claims that conflict, at most one succeeds, even if they arrive at the same moment.
5. A claim that breaks none of those rules is granted.
6. A coordinator who asks what blocks a frequency is told of every claim in the way, and no others.
7. Only a stage's own engineers claim for it, no other engineer releases its claims, and only
   coordinators change the bands and the rules. Once an engineer's removal from a stage has been
   answered, no claim or release of theirs is saved for it, even one that was already under way.
8. Once a token's revocation or replacement has been answered, no write that came with it is saved,
   even one that was already under way.

## Other rules that a user would notice
- The spacing and the margin are the same for the whole site.
- Two carriers may be exactly the spacing apart. A phantom that's exactly the margin away is a
  conflict, so a margin of 0 still refuses a direct hit.
- A band includes both of its edges, and only the carrier has to be inside it. Bands may overlap,
  on one stage or across stages.
- A claim lasts until it's released. It's then deleted, so there's no history.
- A claim belongs to its stage. It stays active if its engineer leaves the stage or loses their
  token, since the microphone may still be on.
- Ending a token, or removing an engineer from a stage, waits for a write of theirs that has already
  reached the database. So one account's writes take turns, except the admin's.
- A coordinator may release any claim, but can't make one.
- A refusal tells an engineer which rule failed, and not whose claims are in the way.
- A frequency that's in use is blocked by its holder alone. Blockers take no account of bands.
- A site holds at most 500 active claims, which is the exception to rule 5.
- Stage names are unique as they're spelled, so "Main" and "main " are two stages. A name has up to
  100 characters. Stages and accounts can't be renamed or deleted, and an account's role is fixed.
- A retry under an idempotency key gets the first reply, even if its band has since been withdrawn.
  But a claim's retry gets 409 once that claim is released.
- The admin's token can only be changed by its setting.
