import random
import ./model { ModelMic, ModelRack, model_rack }
import ./spectrum { Limits }

fn mic(low_khz: Khz, high_khz: Khz, step_khz: Khz) -> Mic { Mic { low_khz, high_khz, step_khz } }

const wide: Mic = mic(470_000, 608_000, 25)

fn place_beside(take carriers: List<Khz>, mics: [Mic], avoid: [Noise] = []) -> List<Khz> {
  site = Site { limits: Limits { spacing_khz: 300, margin_khz: 100 }, carriers }
  place(site, [Band { low_khz: 470_000, high_khz: 608_000 }], mics, avoid)
}

test "each microphone gets its lowest tuning that fits beside the site and the earlier ones" {
  first = place_beside([], List.filled(4, wide))
  expect first == [470_000, 470_300, 470_725, 471_275]
  expect place_beside(first, List.filled(4, wide)) == [472_125, 473_225, 474_750, 477_000]
}

test "the microphone with the fewest tunings is placed first" {
  expect place_beside([], [wide, mic(470_100, 470_100, 25)]) == [470_400, 470_100]
}

test "tunings are counted before the bands and the noise rule any out" {
  narrow = mic(470_000, 471_000, 25)
  expect place_beside([], [mic(400_000, 470_300, 25), narrow]) == [470_300, 470_000]
  expect place_beside([], [wide, narrow], [Noise { low_khz: 470_301, high_khz: 608_000 }])
    == [470_300, 470_000]
}

test "tunings step up from low_khz, and include high_khz only if a step lands on it" {
  expect place_beside([], List.filled(2, mic(469_990, 471_000, 125))) == [470_115, 470_490]
  expect place_beside([], [mic(469_000, 470_000, 500)]) == [470_000]
  expect place_beside([], [mic(469_000, 470_199, 600)]) fails Unplaced {
    at: 0,
    reason: :out_of_band,
  }
}

test "noise rules out both of its edges, and isn't a carrier" {
  expect place_beside([], [wide], [Noise { low_khz: 470_000, high_khz: 470_300 }]) == [470_325]
  expect place_beside([], [wide], [Noise { low_khz: 1, high_khz: 608_000 }]) fails Unplaced {
    at: 0,
    reason: :no_room,
  }
}

test "a refusal names the first microphone that fails in the order of placing" {
  expect place_beside(
    [500_000],
    [mic(400_000, 401_000, 25), mic(500_000, 500_000, 1)],
  ) fails Unplaced { at: 1, reason: :no_room }
}

test "no choice is revisited, even if another arrangement would fit" {
  (first, second) = (mic(470_000, 480_000, 10_000), mic(470_000, 470_200, 100))
  expect place_beside([], [first, second]) fails Unplaced { at: 1, reason: :no_room }
  expect place_beside([480_000], [second]) == [470_000]
}

fn draw_range(edit rng: random.Rng, max_width: Int) -> (Int, Int) {
  low = 1 + rng.below(60)
  (low, low + rng.below(max_width))
}

// The numbers are small, so that near misses and ties are common. The margin may exceed the
// spacing.
test "a rack is placed or refused just as the model says" (seed: u32) {
  var rng = random.new(seed), carriers = List<Int>()
  (spacing, margin) = (1 + rng.below(4), rng.below(3))
  for _ in 0..4 {
    bands = List.filled_by(rng.below(6), _ => draw_range(edit rng, 60))
    avoid = List.filled_by(rng.below(3), _ => draw_range(edit rng, 10))
    mics = List.filled_by(1 + rng.below(4), _ => {
      (low, high) = draw_range(edit rng, 60)
      ModelMic { low, high, step: 1 + rng.below(6) }
    })

    found = ModelRack.granted(
      place(
        Site {
          limits: Limits { spacing_khz: spacing, margin_khz: margin },
          carriers: carriers.map(khz => Khz(khz)),
        },
        bands.map(((low_khz, high_khz)) => Band { low_khz, high_khz }),
        mics.map(each => mic(each.low, each.high, each.step)),
        avoid.map(((low_khz, high_khz)) => Noise { low_khz, high_khz }),
      ).map(khz => Int(khz))
    ) catch e {
      match e.reason {
        :out_of_band => ModelRack.out_of_band(e.at + 1)
        :no_room => ModelRack.no_room(e.at + 1)
      }
    }

    expect found == model_rack(carriers, spacing, margin, bands, mics, avoid)
    if found is :granted(given) { carriers.extend(given) }
  }
}
