// Finds which of many frequencies a site has room for. `Site.refusal` takes n² searches for each
// one, which is too slow for a rack's 640,000 tunings. This marks all n³ phantoms once instead, and
// then takes a few steps for each frequency.
import bitset { BitSet }
import ./spectrum { Khz, Margin, Site }

// Stretches of the number line that each reach equally far to both sides of a center. Each is kept
// as its top, and one that's wholly below zero is left out.
type Zones { reach: Margin, tops: BitSet = BitSet.new() }

fn Zones.add(edit self, center: Int) {
  top = center + @reach
  if top >= 0 { @tops.add(top) }
}

// Returns the frequencies that are in no zone once they're multiplied by `times`. If they're in
// rising order, this reads the set at most once.
fn Zones.keep_outside(self, wanted: [Khz], times: u8) -> List<Khz> {
  var outside = List<Khz>(), searched_from = 1, next_top = 0
  for khz in wanted {
    point: Int = khz * times
    if not searched_from <= point <= next_top {
      searched_from = point
      next_top = if @tops.first_from(point) is some(top) { top } else { Int.max_value() }
    }

    if next_top > point + 2 * @reach { outside.push(khz) }
  }

  outside
}

// If a newcomer is subtracted, or added to another carrier, it hits something just when it's also
// the victim of a mix of the other three. So it only has to miss the site's own phantoms, and when
// it's doubled, the sum of each two carriers.
pub type Sieve { carriers: List<Khz>, neighbors: Zones, phantoms: Zones, sums: Zones }

pub fn Sieve.new(site: Site) -> Sieve {
  var sieve = Sieve {
    carriers: [],
    neighbors: Zones { reach: site.limits.spacing_khz - 1 },
    phantoms: Zones { reach: site.limits.margin_khz },
    sums: Zones { reach: site.limits.margin_khz },
  }

  for carrier in site.carriers { sieve.add(carrier) }
  sieve
}

pub fn Sieve.add(edit self, newcomer: Khz) {
  @neighbors.add(newcomer)
  for one in @carriers {
    if one == newcomer { continue }
    @sums.add(newcomer + one)
    @phantoms.add(2 * newcomer - one)
    for other in @carriers {
      if other == newcomer { continue }
      if other != one { @phantoms.add(newcomer + one - other) }
      if one <= other { @phantoms.add(one + other - newcomer) }
    }
  }

  @carriers.push(newcomer)
}

// Returns those of these frequencies that the site has room for, taking each by itself.
pub fn Sieve.keep_free(self, wanted: [Khz]) -> List<Khz> {
  spaced = @neighbors.keep_outside(wanted, 1)
  @sums.keep_outside(@phantoms.keep_outside(spaced, 1), 2)
}
