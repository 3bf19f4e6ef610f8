// Chooses a frequency for each of a rack's microphones, as a function of plain values.
import json { Json }
import ./inputs { Label }
import ./sieve { Sieve }
import ./spectrum { Band, Khz, Site }

// It tunes to `low_khz` and each step above that, up to and including `high_khz`.
pub data Mic is Json { low_khz: Khz, high_khz: Khz, step_khz: Khz, label: Label? = none }
  where low_khz <= high_khz and (high_khz - low_khz) / step_khz < 20_000,
    "must have 1 to 20,000 tunings, from low_khz up to high_khz"

// Where an engineer hears noise, including both edges.
pub data Noise is Json { low_khz: Khz, high_khz: Khz }
  where low_khz <= high_khz, "low_khz can't be above high_khz"

// The first microphone that couldn't be placed. `at` is its place in the list, from 0.
pub data Unplaced { at: Size, reason: Reason }
pub type Reason = out_of_band | no_room

fn Mic.tuning_count(self) -> Size { (@high_khz - @low_khz) / @step_khz + 1 }

fn Mic.tunings(self) -> List<Khz> {
  List.filled_by(@tuning_count(), steps => Khz(@low_khz + steps * @step_khz))
}

// Returns the microphones' frequencies in the order listed, or fails with Unplaced.
pub fn place(site: Site, bands: [Band], mics: [Mic], avoid: [Noise]) -> List<Khz> {
  order = placing_order(mics)
  rising_bands = bands.sorted_by(band => band.low_khz)
  var sieve = Sieve(site), placed = List<Khz>()
  for at in order {
    approved = keep_in_band(mics[at].tunings(), rising_bands)
    if approved.is_empty() { fail Unplaced { at, reason: :out_of_band } }
    khz = approved.first_where(each => not is_noisy(avoid, each) and sieve.has_room(each))
      else fail Unplaced { at, reason: :no_room }
    sieve.add(khz)
    placed.push(khz)
  }

  var listed = copy placed
  for turn, at in order { listed[at] = placed[turn] }
  listed
}

// Returns the microphones' places in the list, with the fewest tunings first and ties as listed.
fn placing_order(mics: [Mic]) -> List<Size> {
  List.filled_by(mics.size, at => Size(at)).sorted_by(at => (mics[at].tuning_count(), at))
}

// Both lists are in rising order. A stage may have any number of bands, so this reads each once.
fn keep_in_band(tunings: [Khz], bands: [Band]) -> List<Khz> {
  var kept = List<Khz>(), next = 0, covered_to = 0
  for khz in tunings {
    while next < bands.size and bands[next].low_khz <= khz {
      covered_to = max(covered_to, bands[next].high_khz)
      next += 1
    }

    if khz <= covered_to { kept.push(khz) }
  }

  kept
}

fn is_noisy(avoid: [Noise], khz: Khz) -> Bool {
  avoid.any(noise => noise.low_khz <= khz <= noise.high_khz)
}
