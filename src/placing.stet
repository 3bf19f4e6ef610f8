// Chooses a frequency for each of a rack's microphones, as a function of plain values.
import json { Json }
import ./inputs { Label }
import ./sieve { Sieve }
import ./spectrum { Band, Khz, Limits, Site, has_no_repeats, is_clean, is_in_band }

// It tunes to `low_khz` and each step above that, up to and including `high_khz`.
pub data Mic is Json { low_khz: Khz, high_khz: Khz, step_khz: Khz, label: Label? = none }
  where low_khz <= high_khz and (high_khz - low_khz) / step_khz < 20_000,
    "must have 1 to 20,000 tunings, from low_khz up to high_khz"

// Where an engineer hears noise, including both edges.
pub data Noise is Json { low_khz: Khz, high_khz: Khz }
  where low_khz <= high_khz, "low_khz can't be above high_khz"

// The first microphone that couldn't be placed. `at` is its place in the list, from 0.
pub data Unplaced { at: Size, reason: Reason }
pub type Reason = out_of_band | no_room

// ## The rule for placing, as NOTES.md gives it

spec fn is_tuning(mic: Mic, khz: Khz) -> Bool {
  mic.low_khz <= khz <= mic.high_khz and (khz - mic.low_khz) % mic.step_khz == 0
}

// It isn't avoided, and a single claim for it would be granted.
spec fn is_open(on_air: [Khz], limits: Limits, bands: [Band], avoid: [Noise], khz: Khz) -> Bool {
  is_in_band(bands, khz)
    and is_clean(on_air + [khz], limits)
    and every noise in avoid { khz < noise.low_khz or khz > noise.high_khz }
}

spec fn is_lowest_open(
  on_air: [Khz],
  limits: Limits,
  bands: [Band],
  avoid: [Noise],
  mic: Mic,
  khz: Khz,
) -> Bool {
  is_tuning(mic, khz) and is_open(on_air, limits, bands, avoid, khz) and every lower: Khz {
    if lower < khz and is_tuning(mic, lower) { not is_open(on_air, limits, bands, avoid, lower) }
  }
}

spec fn is_stuck(
  on_air: [Khz],
  limits: Limits,
  bands: [Band],
  avoid: [Noise],
  mic: Mic,
  reason: Reason,
) -> Bool {
  (reason is :no_room) == (any khz: Khz { is_tuning(mic, khz) and is_in_band(bands, khz) })
    and every khz: Khz {
      if is_tuning(mic, khz) { not is_open(on_air, limits, bands, avoid, khz) }
    }
}

// Each of the first microphones in this queue has its lowest open tuning, counting those before it.
spec fn are_placed(site: Site, bands: [Band], avoid: [Noise], queue: [Mic], placed: [Khz]) -> Bool {
  placed.size <= queue.size and every turn, khz in placed {
    is_lowest_open(site.carriers + placed[..turn], site.limits, bands, avoid, queue[turn], khz)
  }
}

// ## Placing

// Returns the microphones' frequencies in the order listed, or fails with Unplaced.
pub fn place(site: Site, bands: [Band], mics: [Mic], avoid: [Noise]) -> List<Khz> {
  // Whichever tunings are chosen, none is out of band, and nobody is interfered with.
  claim if succeeds {
    result.size == mics.size and every khz in result { is_in_band(bands, khz) }
  }

  claim if succeeds and is_clean(site.carriers, site.limits) {
    is_clean(site.carriers + result, site.limits)
  }

  // They're just those that the rule gives.
  spec turns = placing_order(mics)
  spec queue = turns.map(at => mics[at])
  claim if succeeds and is_clean(site.carriers, site.limits) {
    are_placed(site, bands, avoid, queue, turns.map(at => result[at]))
  }

  // A refusal names the first microphone that's stuck once the earlier ones are placed.
  claim if fails Unplaced { at, reason } and is_clean(site.carriers, site.limits) {
    any placed: List<Khz> {
      are_placed(site, bands, avoid, queue, placed)
        and turns.get(placed.size) == at
        and is_stuck(site.carriers + placed, site.limits, bands, avoid, mics[at], reason)
    }
  }

  order = placing_order(mics)
  rising_bands = bands.sorted_by(band => band.low_khz)
  var sieve = Sieve(site), placed = List<Khz>()
  for turn, at in order {
    invariant placed.size == turn and every khz in placed { is_in_band(bands, khz) }
    invariant sieve.site.limits == site.limits and sieve.site.carriers == site.carriers + placed
    invariant if is_clean(site.carriers, site.limits) {
      is_clean(site.carriers + placed, site.limits)
        and are_placed(site, bands, avoid, queue, placed)
    }

    khz = choose(sieve, rising_bands, avoid, mics[at]) catch reason { fail Unplaced { at, reason } }
    sieve.add(khz)
    placed.push(khz)
  }

  listed = as_listed(order, placed)
  proof if is_clean(site.carriers, site.limits) { spectrum.order_is_ignored(site, placed, listed) }
  listed
}

// Puts the frequencies back in the order of the list.
fn as_listed(order: [Size], placed: [Khz]) -> List<Khz> {
  proved require order.size == placed.size
    and has_no_repeats(order)
    and every at: Size { order.has(at) == (at < order.size) }
  claim result.size == placed.size and order.map(at => result[at]) == placed
  claim every khz in result { placed.has(khz) }
  claim if has_no_repeats(placed) { has_no_repeats(result) }

  List.filled_by(order.size, at => placed[order.find(at) else panic("each has a turn")])
}

// Returns the microphones' places in the list, with the fewest tunings first and ties as listed.
fn placing_order(mics: [Mic]) -> List<Size> {
  claim result.size == mics.size and every at: Size { result.has(at) == (at < mics.size) }
  claim every j, later in result {
    every earlier in result[..j] {
      (mics[earlier].tuning_count(), earlier) < (mics[later].tuning_count(), later)
    }
  }

  List.filled_by(mics.size, at => Size(at)).sorted_by(at => (mics[at].tuning_count(), at))
}

fn choose(sieve: Sieve, bands: [Band], avoid: [Noise], mic: Mic) -> Khz {
  proved require are_rising(bands)
  spec site = sieve.site
  claim if succeeds { is_in_band(bands, result) }
  claim if succeeds and is_clean(site.carriers, site.limits) {
    is_lowest_open(site.carriers, site.limits, bands, avoid, mic, result)
  }

  claim if fails Reason(reason) and is_clean(site.carriers, site.limits) {
    is_stuck(site.carriers, site.limits, bands, avoid, mic, reason)
  }

  approved = keep_in_band(mic.tunings(), bands)
  if approved.is_empty() { fail Reason.out_of_band }
  approved.first_where(khz => not is_noisy(avoid, khz) and sieve.has_room(khz))
    else fail Reason.no_room
}

fn Mic.tuning_count(self) -> Size { (@high_khz - @low_khz) / @step_khz + 1 }

fn Mic.tunings(self) -> List<Khz> {
  claim every khz: Khz { result.has(khz) == is_tuning(self, khz) }
  claim result.is_sorted() and has_no_repeats(result) and result.size == @tuning_count()

  tunings = List.filled_by(@tuning_count(), steps => Khz(@low_khz + steps * @step_khz))
  prove every khz: Khz {
    if is_tuning(self, khz) { tunings[(khz - @low_khz) / @step_khz] == khz }
  }

  tunings
}

spec fn are_rising(bands: [Band]) -> Bool {
  every j in 0..bands.size {
    every i in 0..j { bands[i].low_khz <= bands[j].low_khz }
  }
}

// A stage may have any number of bands, so this reads each once.
fn keep_in_band(tunings: [Khz], bands: [Band]) -> List<Khz> {
  proved require tunings.is_sorted() and are_rising(bands)
  claim every khz: Khz {
    result.has(khz) == (tunings.has(khz) and is_in_band(bands, khz))
  }

  claim result.is_sorted()

  var kept = List<Khz>(), next = 0, covered_to = 0
  for at, khz in tunings {
    invariant every i in 0..next { bands[i].high_khz <= covered_to }
    invariant covered_to == 0 or any i in 0..next { bands[i].high_khz == covered_to }
    invariant every i in 0..next { at > 0 and bands[i].low_khz <= tunings[at - 1] }

    while next < bands.size and bands[next].low_khz <= khz {
      covered_to = max(covered_to, bands[next].high_khz)
      next += 1
    }

    if khz <= covered_to { kept.push(khz) }
  }

  kept
}

fn is_noisy(avoid: [Noise], khz: Khz) -> Bool {
  avoid.any(noise => noise.low_khz <= khz <= noise.high_khz)
}
