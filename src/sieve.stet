// Says quickly whether a site has room for a frequency. `Site.refusal` takes n² searches for each
// one, which is too slow for a rack's 640,000 tunings. This works out the sum of each two carriers
// once, and then takes at most n steps for a frequency.
import bitset { BitSet }
import ./spectrum { Khz, Margin, Pair, Site, distance, is_clean, near, pairs_by_sum }

pub type Sieve {
  pub readonly site: Site,
  rising: List<Khz>,  // The site's carriers, in order.
  pairs: List<Pair>,
  near_sums: BitSet,  // Each number within the margin of a pair's sum. It saves most searches.
}
  claim @rising.is_sorted() and every khz: Khz { @rising.has(khz) == @site.carriers.has(khz) }
  claim every pair: Pair {
    @pairs.has(pair)
      == (pair.low <= pair.high and @site.carriers.has(pair.low) and @site.carriers.has(pair.high))
  }
  claim every j in 0..@pairs.size {
    every i in 0..j { @pairs[i].sum() <= @pairs[j].sum() }
  }
  claim every pair in @pairs { is_marked(@near_sums, pair, @site.limits.margin_khz) }

spec fn is_marked(marks: BitSet, pair: Pair, margin: Int) -> Bool {
  every sum: Int {
    if sum >= 0 and distance(pair.sum(), sum) <= margin { marks.has(sum) }
  }
}

pub fn Sieve.new(take site: Site) -> Sieve {
  claim result.site == site

  pairs = pairs_by_sum(site.carriers)
  var near_sums = BitSet.new()
  mark_sums(edit near_sums, pairs, site.limits.margin_khz)
  Sieve { rising: site.carriers.sorted(), site, pairs, near_sums }
}

pub fn Sieve.add(edit self, newcomer: Khz) {
  claim @site.limits == old @site.limits and @site.carriers == old @site.carriers + [newcomer]

  @site.carriers.push(newcomer)
  @rising = @site.carriers.sorted()
  added = @rising.map(other => Pair { low: min(newcomer, other), high: max(newcomer, other) })
  mark_sums(edit @near_sums, added, @site.limits.margin_khz)
  @pairs += added
  @pairs.sort_by(pair => pair.sum())  // This is quicker than `sort_by_int` when most are in order.
}

// The highest sum goes first, so that the set only grows once.
fn mark_sums(edit marks: BitSet, pairs: [Pair], margin: Margin) {
  claim every pair in pairs { is_marked(marks, pair, margin) }
  claim every sum: Int {
    if (old marks).has(sum) { marks.has(sum) }
  }

  for pair in reverse pairs {
    _ = marks.add_range(max(pair.sum() - margin, 0), pair.sum() + margin + 1)
  }
}

// A phantom lands on a carrier just when two pairs that share no carrier have sums within the
// margin. One of the pairs may be a carrier taken twice, but not both.
pub fn Sieve.has_room(self, newcomer: Khz) -> Bool {
  claim if is_clean(@site.carriers, @site.limits) {
    result == is_clean(@site.carriers + [newcomer], @site.limits)
  }

  is_free = near(@rising, newcomer, @site.limits.spacing_khz - 1).is_empty()
    and @pairs_near(2 * newcomer).all(pair => pair.low == pair.high)
    and @rising.all(partner => {
      @pairs_near(newcomer + partner).all(pair => pair.low == partner or pair.high == partner)
    })

  proof if is_free {
    prove every a in @site.carriers {
      every b in @site.carriers { spectrum.misses_sum(@site, newcomer, a, b) }
    } by {
      prove @pairs.has(Pair { low: min(a, b), high: max(a, b) })
    }
  }

  proof if is_clean(@site.carriers, @site.limits) { spectrum.room_is_told_by_sums(@site, newcomer) }
  is_free
}

// Returns the pairs whose sums are within the margin of this one.
fn Sieve.pairs_near(self, sum: Size) -> [Pair] {
  claim every pair: Pair {
    result.has(pair) == (@pairs.has(pair) and distance(pair.sum(), sum) <= @site.limits.margin_khz)
  }

  if not @near_sums.has(sum) { return [] }
  margin = @site.limits.margin_khz
  start = @pairs.partition_point(pair => pair.sum() < sum - margin)
  var end = start
  while end < @pairs.size and @pairs[end].sum() <= sum + margin { end += 1 }
  @pairs[start..end]
}
