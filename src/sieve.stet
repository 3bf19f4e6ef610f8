// Says quickly whether a site has room for a frequency. `Site.refusal` takes n² searches for each
// one, which is too slow for a rack's 640,000 tunings. This works out the sum of each two carriers
// once, and then takes at most n steps for a frequency.
import bitset { BitSet }
import ./spectrum { Khz, Limits, Margin, Pair, Site, near, pairs_by_sum }

pub type Sieve {
  limits: Limits,
  carriers: List<Khz>,
  pairs: List<Pair>,
  near_sums: BitSet,  // Each number within the margin of a pair's sum. It saves most searches.
}

pub fn Sieve.new(site: Site) -> Sieve {
  carriers = site.carriers.sorted()
  pairs = pairs_by_sum(carriers)
  var near_sums = BitSet.new()
  for pair in reverse pairs {
    mark_around(edit near_sums, pair.sum(), site.limits.margin_khz)
  }

  Sieve { limits: site.limits, carriers, pairs, near_sums }
}

pub fn Sieve.add(edit self, newcomer: Khz) {
  @carriers.push(newcomer)
  @carriers.sort()
  @pairs += @carriers.map(other => Pair { low: min(newcomer, other), high: max(newcomer, other) })
  @pairs.sort_by(pair => pair.sum())
  for carrier in @carriers {
    mark_around(edit @near_sums, newcomer + carrier, @limits.margin_khz)
  }
}

fn mark_around(edit marks: BitSet, sum: Size, margin: Margin) {
  _ = marks.add_range(max(sum - margin, 0), sum + margin + 1)
}

// A phantom lands on a carrier just when two pairs that share no carrier have sums within the
// margin. One of the pairs may be a carrier taken twice, but not both.
pub fn Sieve.has_room(self, newcomer: Khz) -> Bool {
  near(@carriers, newcomer, @limits.spacing_khz - 1).is_empty()
    and @pairs_near(2 * newcomer).all(pair => pair.low == pair.high)
    and @carriers.all(partner => {
      @pairs_near(newcomer + partner).all(pair => pair.low == partner or pair.high == partner)
    })
}

// Returns the pairs whose sums are within the margin of this one.
fn Sieve.pairs_near(self, sum: Int) -> [Pair] {
  if not @near_sums.has(sum) { return [] }
  start = @pairs.partition_point(pair => pair.sum() < sum - @limits.margin_khz)
  var end = start
  while end < @pairs.size and @pairs[end].sum() <= sum + @limits.margin_khz { end += 1 }
  @pairs[start..end]
}
