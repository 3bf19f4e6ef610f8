// The radio rules, as functions of plain values. Frequencies are whole kilohertz, so every sum and
// comparison is exact.
import json { Json }
import sql { Row }

// Up to 100 GHz, which is far above any microphone.
pub type Khz = Int where 1 <= it <= 100_000_000
pub type Margin = Int where 0 <= it <= 100_000_000

// Two carriers may be exactly the spacing apart. A phantom has to miss by more than the margin.
pub data Limits is Json, Row { spacing_khz: Khz, margin_khz: Margin }

// A stage may use both of its edges.
pub data Band is Row { low_khz: Khz, high_khz: Khz }

// The frequencies in use on all stages, in any order.
pub data Site { limits: Limits, carriers: List<Khz> }

// The phantom signal at `low + high - minus`, and the carrier that it lands on. If `low` and `high`
// are one carrier, that's twice one frequency minus another.
pub data Hit { low: Khz, high: Khz, minus: Khz, victim: Khz }

pub fn Hit.phantom(self) -> Int { @low + @high - @minus }

pub fn Hit.involves(self, carrier: Khz) -> Bool {
  carrier == @low or carrier == @high or carrier == @minus or carrier == @victim
}

// Adding a carrier and subtracting it again makes no phantom, and a victim is another carrier than
// those that mix.
fn Hit.is_real(self) -> Bool {
  is_phantom = @minus != @low and @minus != @high
  is_phantom and @victim != @low and @victim != @high and @victim != @minus
}

// All that's in a newcomer's way: the carriers that are too close, and the hits that it would cause
// or suffer.
pub data Conflicts { too_close: List<Khz>, hits: List<Hit> }

pub fn Conflicts.involves(self, carrier: Khz) -> Bool {
  @too_close.has(carrier) or @hits.any(hit => hit.involves(carrier))
}

pub fn Site.conflicts(self, newcomer: Khz) -> Conflicts {
  var on_air = copy @carriers
  on_air.push_unique(newcomer)
  on_air.sort()
  Conflicts {
    too_close: @carriers.filter(carrier => (carrier - newcomer).abs() < @limits.spacing_khz),
    hits: hits_involving(on_air, newcomer, @limits.margin_khz),
  }
}

// A hit has four parts. The newcomer is one, the loops choose two more, and the sum then says where
// the last has to be. So this takes n² searches, where trying every mix would take n⁴ steps.
fn hits_involving(on_air: [Khz], newcomer: Khz, margin: Margin) -> List<Hit> {
  var hits = List<Hit>()
  for one in on_air {
    for other in on_air {
      // The newcomer is added, or doubled.
      (low, high) = (min(newcomer, one), max(newcomer, one))
      for victim in near(on_air, newcomer + one - other, margin) {
        add_if_real(edit hits, Hit { low, high, minus: other, victim })
      }

      // It's subtracted, or it's the victim. Those two parts can trade places in any hit.
      if one > other { continue }
      for last in near(on_air, one + other - newcomer, margin) {
        add_if_real(edit hits, Hit { low: one, high: other, minus: newcomer, victim: last })
        add_if_real(edit hits, Hit { low: one, high: other, minus: last, victim: newcomer })
      }
    }
  }

  hits
}

fn add_if_real(edit hits: List<Hit>, hit: Hit) {
  if hit.is_real() { hits.push(hit) }
}

// Returns the carriers that are within the margin of the target.
fn near(sorted: [Khz], target: Int, margin: Margin) -> [Khz] {
  start = sorted.partition_point(carrier => carrier < target - margin)
  var end = start
  while end < sorted.size and sorted[end] <= target + margin { end += 1 }
  sorted[start..end]
}

pub type Refusal = out_of_band | too_close | intermodulation

// Returns why a stage that has these bands can't have this frequency, or none if it can.
pub fn Site.refusal(self, bands: [Band], newcomer: Khz) -> Refusal? {
  if not bands.any(band => band.low_khz <= newcomer <= band.high_khz) { return :out_of_band }
  conflicts = @conflicts(newcomer)
  if not conflicts.too_close.is_empty() { return :too_close }
  if not conflicts.hits.is_empty() { return :intermodulation }
  none
}

// Returns a carrier that's in conflict with others, as one may be under tighter limits.
pub fn Site.find_misfit(self) -> Khz? {
  find_too_close(@carriers, @limits.spacing_khz) else find_victim(@carriers, @limits.margin_khz)
}

fn find_too_close(carriers: [Khz], spacing: Khz) -> Khz? {
  for at, carrier in carriers {
    if carriers[..at].any(earlier => (carrier - earlier).abs() < spacing) { return carrier }
  }

  none
}

data Pair { low: Khz, high: Khz }

fn Pair.sum(self) -> Int { @low + @high }

// `a + b - c` lands near `victim` just when `a + b` is near `c + victim`. So once the pairs are in
// order of their sums, the two halves of any hit are close together.
fn find_victim(carriers: [Khz], margin: Margin) -> Khz? {
  pairs = pairs_by_sum(carriers)
  for at, lower in pairs {
    for upper in pairs[at + 1..] {
      if upper.sum() - lower.sum() > margin { break }
      if lower.can_hit(upper) { return upper.high }
      if upper.can_hit(lower) { return lower.high }
    }
  }

  none
}

fn Pair.can_hit(self, other: Pair) -> Bool {
  Hit { low: @low, high: @high, minus: other.low, victim: other.high }.is_real()
}

// Each carrier is paired with itself too.
fn pairs_by_sum(carriers: [Khz]) -> List<Pair> {
  var pairs = List<Pair>()
  for low in carriers {
    for high in carriers {
      if low <= high { pairs.push(Pair { low, high }) }
    }
  }

  pairs.sort_by_int(pair => pair.sum())
  pairs
}
