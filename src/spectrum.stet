// The radio rules, as functions of plain values. Frequencies are whole kilohertz, so every sum and
// comparison is exact.
import json { Json }
import sql { Row }

part spectrum_lemmas

// Up to 100 GHz, which is far above any microphone.
pub type Khz = Int where 1 <= it <= 100_000_000
pub type Margin = Int where 0 <= it <= 100_000_000

// Two carriers may be exactly the spacing apart. A phantom has to miss by more than the margin.
pub data Limits is Json, Row { spacing_khz: Khz, margin_khz: Margin }

// A stage may use both of its edges.
pub data Band is Row { low_khz: Khz, high_khz: Khz }

// The frequencies in use on all stages, in any order.
pub data Site { limits: Limits, carriers: List<Khz> }

pub fn Site.without(self, released: [Khz]) -> Site {
  claim result.limits == @limits
  claim every khz: Khz {
    result.carriers.has(khz) == (@carriers.has(khz) and not released.has(khz))
  }

  claim if is_clean(@carriers, @limits) { is_clean(result.carriers, @limits) }

  Site { limits: @limits, carriers: @carriers.filter(carrier => not released.has(carrier)) }
}

// ## The rules, in the spec's words
// Only claims use these. The code below has its own arithmetic, and is proved to agree with them.

pub spec fn is_in_band(bands: [Band], khz: Khz) -> Bool {
  any band in bands { band.low_khz <= khz <= band.high_khz }
}

pub spec fn distance(a: Int, b: Int) -> Int { max(a - b, b - a) }

spec fn is_spaced(carriers: [Khz], spacing: Int) -> Bool {
  every i, a in carriers {
    every j, b in carriers { i == j or distance(a, b) >= spacing }
  }
}

// Twice `a` minus `b` lands within the margin of another carrier.
spec fn two_tones_hit(a: Int, b: Int, victim: Int, margin: Int) -> Bool {
  a != b and victim != a and victim != b and distance(2 * a - b, victim) <= margin
}

// The sum of `a` and `b` minus a third lands within the margin of another carrier.
spec fn three_tones_hit(a: Int, b: Int, c: Int, victim: Int, margin: Int) -> Bool {
  a != b
    and a != c
    and b != c
    and victim != a
    and victim != b
    and victim != c
    and distance(a + b - c, victim) <= margin
}

spec fn mix_hits(a: Int, b: Int, c: Int, victim: Int, margin: Int) -> Bool {
  if a == b {
    two_tones_hit(a, c, victim, margin)
  } else {
    three_tones_hit(a, b, c, victim, margin)
  }
}

spec fn is_phantom_free(carriers: [Khz], margin: Int) -> Bool {
  every a in carriers {
    every b in carriers {
      every c in carriers {
        every victim in carriers { not mix_hits(a, b, c, victim, margin) }
      }
    }
  }
}

// No microphone interferes with another.
pub spec fn is_clean(carriers: [Khz], limits: Limits) -> Bool {
  is_spaced(carriers, limits.spacing_khz) and is_phantom_free(carriers, limits.margin_khz)
}

// ## What's in a newcomer's way

// The phantom signal at `low + high - minus`, and the carrier that it lands on. If `low` and `high`
// are one carrier, that's twice one frequency minus another.
pub data Hit { low: Khz, high: Khz, minus: Khz, victim: Khz }

pub fn Hit.phantom(self) -> Int { @low + @high - @minus }

pub fn Hit.involves(self, carrier: Khz) -> Bool {
  carrier == @low or carrier == @high or carrier == @minus or carrier == @victim
}

// Adding a carrier and subtracting it again makes no phantom, and a victim is another carrier than
// those that mix.
fn Hit.is_real(self) -> Bool {
  is_phantom = @minus != @low and @minus != @high
  is_phantom and @victim != @low and @victim != @high and @victim != @minus
}

// All that's in a newcomer's way: the carriers that are too close, and the hits that it would cause
// or suffer.
pub data Conflicts { too_close: List<Khz>, hits: List<Hit> }

pub fn Conflicts.involves(self, carrier: Khz) -> Bool {
  claim result == (@too_close.has(carrier) or any hit in @hits { takes_part(carrier, hit) })

  @too_close.has(carrier) or @hits.any(hit => hit.involves(carrier))
}

spec fn is_hit_among(hit: Hit, on_air: [Khz], margin: Int) -> Bool {
  hit.low <= hit.high
    and mix_hits(hit.low, hit.high, hit.minus, hit.victim, margin)
    and on_air.has(hit.low)
    and on_air.has(hit.high)
    and on_air.has(hit.minus)
    and on_air.has(hit.victim)
}

spec fn takes_part(carrier: Khz, hit: Hit) -> Bool {
  hit.low == carrier or hit.high == carrier or hit.minus == carrier or hit.victim == carrier
}

pub spec fn crowds(site: Site, newcomer: Khz, carrier: Khz) -> Bool {
  site.carriers.has(carrier) and distance(carrier, newcomer) < site.limits.spacing_khz
}

// The newcomer would cause or suffer this hit.
pub spec fn brings_hit(site: Site, newcomer: Khz, hit: Hit) -> Bool {
  is_hit_among(hit, site.carriers + [newcomer], site.limits.margin_khz)
    and takes_part(newcomer, hit)
}

pub spec fn is_in_the_way(site: Site, newcomer: Khz, carrier: Khz) -> Bool {
  crowds(site, newcomer, carrier)
    or any hit: Hit { brings_hit(site, newcomer, hit) and takes_part(carrier, hit) }
}

pub spec fn has_no_repeats<T: Exact>(items: [T]) -> Bool { items.all_distinct(item => item) }

pub fn Site.conflicts(self, newcomer: Khz) -> Conflicts {
  claim every carrier: Khz {
    result.too_close.has(carrier) == crowds(self, newcomer, carrier)
  }

  claim every hit: Hit { result.hits.has(hit) == brings_hit(self, newcomer, hit) }

  // No reason is given twice.
  claim if has_no_repeats(@carriers) {
    has_no_repeats(result.too_close) and has_no_repeats(result.hits)
  }

  var on_air = copy @carriers
  on_air.push_unique(newcomer)
  on_air.sort()
  Conflicts {
    too_close: @carriers.filter(carrier => (carrier - newcomer).abs() < @limits.spacing_khz),
    hits: hits_involving(on_air, newcomer, @limits.margin_khz),
  }
}

// A hit has four parts. The newcomer is one, the loops choose two more, and the sum then says where
// the last has to be. So this takes n² searches, where trying every mix would take n⁴ steps.
fn hits_involving(on_air: [Khz], newcomer: Khz, margin: Margin) -> List<Hit> {
  proved require on_air.is_sorted() and on_air.has(newcomer)
  claim every hit: Hit {
    result.has(hit) == (is_hit_among(hit, on_air, margin) and takes_part(newcomer, hit))
  }

  claim if has_no_repeats(on_air) { has_no_repeats(result) }

  var hits = List<Hit>()
  for i, one in on_air {
    for j, other in on_air {
      invariant every hit: Hit {
        (first, second) = chosen_parts(hit, newcomer)
        hits.has(hit)
          == (is_hit_among(hit, on_air, margin)
            and takes_part(newcomer, hit)
            and (on_air[..i].has(first) or (first == one and on_air[..j].has(second))))
      }

      invariant if has_no_repeats(on_air) { has_no_repeats(hits) }

      hits.append(hits_with(on_air, newcomer, one, other, margin))
    }
  }

  hits
}

fn hits_with(on_air: [Khz], newcomer: Khz, one: Khz, other: Khz, margin: Margin) -> List<Hit> {
  proved require on_air.is_sorted()
    and on_air.has(newcomer)
    and on_air.has(one)
    and on_air.has(other)
  claim every hit: Hit {
    result.has(hit)
      == (is_hit_among(hit, on_air, margin)
        and takes_part(newcomer, hit)
        and chosen_parts(hit, newcomer) == (one, other))
  }

  claim if has_no_repeats(on_air) { has_no_repeats(result) }

  // The newcomer is added, or doubled.
  (low, high) = (min(newcomer, one), max(newcomer, one))
  victims = near(on_air, newcomer + one - other, margin)
  var hits = victims.map(victim => Hit { low, high, minus: other, victim })
  prove every hit: Hit {
    hits.has(hit)
      == (hit.low == low and hit.high == high and hit.minus == other and victims.has(hit.victim))
  }

  // It's subtracted, or it's the victim. Those two parts can trade places in any hit.
  if one <= other {
    rest = near(on_air, one + other - newcomer, margin)
    caused = rest.map(victim => Hit { low: one, high: other, minus: newcomer, victim })
    suffered = rest.map(minus => Hit { low: one, high: other, minus, victim: newcomer })
    prove every hit: Hit {
      caused.has(hit)
        == (hit.low == one and hit.high == other and hit.minus == newcomer and rest.has(hit.victim))
    }

    prove every hit: Hit {
      suffered.has(hit)
        == (hit.low == one and hit.high == other and hit.victim == newcomer and rest.has(hit.minus))
    }

    hits += caused + suffered
  }

  prove every hit: Hit {
    hits.filter(each => each.is_real()).has(hit) == (hits.has(hit) and hit.is_real())
  }

  hits.filter(hit => hit.is_real())
}

// Returns the carriers that are within the margin of the target.
pub fn near(sorted: [Khz], target: Int, margin: Margin) -> [Khz] {
  proved require sorted.is_sorted()
  claim every carrier: Khz {
    result.has(carrier) == (sorted.has(carrier) and distance(carrier, target) <= margin)
  }

  claim if has_no_repeats(sorted) { has_no_repeats(result) }

  start = sorted.partition_point(carrier => carrier < target - margin)
  var end = start
  while end < sorted.size and sorted[end] <= target + margin { end += 1 }
  sorted[start..end]
}

// Whoever releases the claims that block a frequency can then have it.
pub proof fn releasing_blockers_frees(
  site: Site,
  newcomer: Khz,
  conflicts: Conflicts,
  kept: [Khz],
) {
  require site.conflicts(newcomer) returns _ and site.conflicts(newcomer) == conflicts
  require is_clean(kept, site.limits)
  require every carrier in kept {
    site.carriers.has(carrier) and not conflicts.involves(carrier)
  }

  claim is_clean(kept + [newcomer], site.limits)

  no_hits_means_phantom_free(kept + [newcomer], site.limits.margin_khz)
}

// ## Whether to grant a claim

pub type Refusal = out_of_band | too_close | intermodulation

// Returns whether one of the bands has this frequency.
pub fn covers(bands: [Band], khz: Khz) -> Bool {
  claim result == is_in_band(bands, khz)

  bands.any(band => band.low_khz <= khz <= band.high_khz)
}

// Returns why a stage that has these bands can't have this frequency, or none if it can.
pub fn Site.refusal(self, bands: [Band], newcomer: Khz) -> Refusal? {
  claim (result is :out_of_band) == not is_in_band(bands, newcomer)
  claim if is_in_band(bands, newcomer) {
    (result is :too_close)
      == any carrier in @carriers { distance(carrier, newcomer) < @limits.spacing_khz }
  }

  // A grant keeps the site clean, and nothing is refused that would have.
  claim if is_clean(@carriers, @limits) {
    (result is none) == (is_in_band(bands, newcomer) and is_clean(@carriers + [newcomer], @limits))
  }

  if not covers(bands, newcomer) { return :out_of_band }
  conflicts = @conflicts(newcomer)
  if not conflicts.too_close.is_empty() { return :too_close }
  if not conflicts.hits.is_empty() { return :intermodulation }
  proof if is_clean(@carriers, @limits) {
    no_hits_means_phantom_free(@carriers + [newcomer], @limits.margin_khz)
  }

  none
}

// ## Whether a whole site is clean

// Returns a carrier that's in conflict with others, as one may be under tighter limits.
pub fn Site.find_misfit(self) -> Khz? {
  claim (result is none) == is_clean(@carriers, @limits)

  find_too_close(@carriers, @limits.spacing_khz) else find_victim(@carriers, @limits.margin_khz)
}

fn find_too_close(carriers: [Khz], spacing: Khz) -> Khz? {
  claim (result is none) == is_spaced(carriers, spacing)

  for at, carrier in carriers {
    if carriers[..at].any(earlier => (carrier - earlier).abs() < spacing) { return carrier }
  }

  none
}

pub data Pair { low: Khz, high: Khz }

pub fn Pair.sum(self) -> Int { @low + @high }

// `a + b - c` lands near `victim` just when `a + b` is near `c + victim`. So once the pairs are in
// order of their sums, the two halves of any hit are close together.
fn find_victim(carriers: [Khz], margin: Margin) -> Khz? {
  claim (result is none) == is_phantom_free(carriers, margin)

  pairs = pairs_by_sum(carriers)
  for at, lower in pairs {
    invariant every i in 0..at {
      every j in i + 1..pairs.size { not pairs_clash(pairs[i], pairs[j], margin) }
    }

    for next in at + 1..pairs.size {
      invariant every j in at + 1..next { not pairs_clash(lower, pairs[j], margin) }

      upper = pairs[next]
      if upper.sum() - lower.sum() > margin { break }
      if lower.can_hit(upper) { return upper.high }
      if upper.can_hit(lower) { return lower.high }
    }
  }

  proof no_clash_means_phantom_free(carriers, pairs, margin)
  none
}

fn Pair.can_hit(self, other: Pair) -> Bool {
  Hit { low: @low, high: @high, minus: other.low, victim: other.high }.is_real()
}

// Each carrier is paired with itself too.
pub fn pairs_by_sum(carriers: [Khz]) -> List<Pair> {
  claim every pair: Pair {
    result.has(pair)
      == (pair.low <= pair.high and carriers.has(pair.low) and carriers.has(pair.high))
  }

  claim every j in 0..result.size {
    every i in 0..j { result[i].sum() <= result[j].sum() }
  }

  var pairs =
    carriers.flat_map(low => carriers.filter(high => low <= high).map(high => Pair { low, high }))
  pairs.sort_by_int(pair => pair.sum())
  pairs
}
