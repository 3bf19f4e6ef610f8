// The spec's rules, written as plainly as possible. It shares nothing with spectrum.stet.

// Returns the carriers that take part in each conflict on a site.
pub fn model_conflicts(carriers: [Int], spacing: Int, margin: Int) -> List<List<Int>> {
  var found = List<List<Int>>()
  for i, a in carriers {
    for j, b in carriers {
      if j == i { continue }
      if (a - b).abs() < spacing { found.push([a, b]) }
      for k, victim in carriers {
        if k == i or k == j { continue }
        if (2 * a - b - victim).abs() <= margin { found.push([a, b, victim]) }
        for l, c in carriers {
          if l == i or l == j or l == k { continue }
          if (a + b - c - victim).abs() <= margin { found.push([a, b, c, victim]) }
        }
      }
    }
  }

  found
}

pub fn model_is_clean(carriers: [Int], spacing: Int, margin: Int) -> Bool {
  model_conflicts(carriers, spacing, margin).is_empty()
}

// Returns each phantom that lands within the margin of another carrier, as the lower and the higher
// carrier that are added, the one that's subtracted, the phantom and its victim.
pub fn model_phantoms(carriers: [Int], margin: Int) -> List<List<Int>> {
  var found = List<List<Int>>()
  for a in carriers {
    for b in carriers.filter(b => a <= b) {
      for c in carriers.filter(c => c != a and c != b) {
        for victim in carriers.filter(victim => victim != a and victim != b and victim != c) {
          if (a + b - c - victim).abs() <= margin { found.push([a, b, c, a + b - c, victim]) }
        }
      }
    }
  }

  found
}

// ## Racks

pub data ModelMic { low: Int, high: Int, step: Int }

// A microphone is named by its place in the list, from 1.
pub type ModelRack = granted(List<Int>) | out_of_band(Int) | no_room(Int)

fn ModelMic.tunings(self) -> List<Int> {
  var tunings = List<Int>(), khz = @low
  while khz <= @high {
    tunings.push(khz)
    khz += @step
  }

  tunings
}

fn is_within(ranges: [(Int, Int)], khz: Int) -> Bool {
  ranges.any(((low, high)) => low <= khz <= high)
}

// `carriers` leaves out the claims that the rack replaces.
pub fn model_rack(
  carriers: [Int],
  spacing: Int,
  margin: Int,
  bands: [(Int, Int)],
  mics: [ModelMic],
  avoid: [(Int, Int)],
) -> ModelRack {
  var on_air = copy carriers, given = List.filled(mics.size, 0)
  var waiting = List.filled_by(mics.size, at => Int(at))
  while waiting.find_min_by(at => mics[at].tunings().size) is some(next) {
    at = waiting.remove(next)
    tunings = mics[at].tunings()
    if not tunings.any(khz => is_within(bands, khz)) { return :out_of_band(at + 1) }
    given[at] = tunings.first_where(khz => {
      is_within(bands, khz)
        and not is_within(avoid, khz)
        and model_is_clean(on_air + [khz], spacing, margin)
    }) else return :no_room(at + 1)

    on_air.push(given[at])
  }

  :granted(given)
}
