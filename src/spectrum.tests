import ./model { model_conflicts, model_is_clean }

const anywhere: List<Band> = [Band { low_khz: 1, high_khz: 100_000_000 }]

fn site_of(take carriers: List<Khz>) -> Site {
  Site { limits: Limits { spacing_khz: 300, margin_khz: 100 }, carriers }
}

test "a frequency has to be in one of the bands, whose edges count" {
  bands = [Band { low_khz: 500, high_khz: 600 }, Band { low_khz: 100, high_khz: 200 }]
  expect site_of([]).refusal(bands, each(100, 200, 500, 600)) is none
  expect site_of([]).refusal(bands, each(99, 201, 499, 601)) == :out_of_band
  expect site_of([]).refusal([], 100) == :out_of_band
}

test "carriers may be exactly the spacing apart, and no closer" {
  site = site_of([500_000])
  expect site.refusal(anywhere, each(499_700, 500_300)) is none
  expect site.refusal(anywhere, each(499_701, 500_000, 500_299)) == :too_close
}

test "a phantom has to miss by more than the margin" {
  site = site_of([500_000, 501_000])
  expect site.refusal(anywhere, each(501_900, 502_100, 498_900, 499_100)) == :intermodulation
  expect site.refusal(anywhere, each(501_899, 502_101, 498_899, 499_101)) is none
}

test "a newcomer is the victim of twice one carrier minus another" {
  expect site_of([501_000, 500_000]).conflicts(502_000).hits == [
    Hit { low: 501_000, high: 501_000, minus: 502_000, victim: 500_000 },
    Hit { low: 501_000, high: 501_000, minus: 500_000, victim: 502_000 },
  ]
}

// No phantom is anywhere near 501 MHz, so a check of the newcomer as a victim would pass.
test "a newcomer that's only a cause is refused" {
  expect site_of([500_000, 502_000]).conflicts(501_000).hits == [
    Hit { low: 501_000, high: 501_000, minus: 500_000, victim: 502_000 },
    Hit { low: 501_000, high: 501_000, minus: 502_000, victim: 500_000 },
  ]
}

test "the sum of two carriers minus a third makes a phantom too" {
  hits = site_of([500_000, 501_000, 510_000]).conflicts(511_050).hits
  expect hits.size == 4
  expect hits.has(Hit { low: 501_000, high: 510_000, minus: 500_000, victim: 511_050 })
  expect hits.has(Hit { low: 500_000, high: 511_050, minus: 501_000, victim: 510_000 })
}

test "a carrier isn't the victim of its own phantom" {
  site = Site { limits: Limits { spacing_khz: 100, margin_khz: 500 }, carriers: [500_000] }
  expect site.refusal(anywhere, 500_100) is none
}

test "a phantom below zero lands on nothing" {
  expect site_of([170_000, 520_000]).refusal(anywhere, 180_000) is none
}

test "the ends of the ranges don't overflow" {
  limits = Limits { spacing_khz: 1, margin_khz: 100_000_000 }
  expect Site { limits, carriers: [1, 100_000_000] }.refusal(anywhere, 2) == :intermodulation
}

// These are narrow, so that near misses and ties are common.
type Crowded = Khz where it <= 150
type Small = Khz where it <= 5

test "a frequency is granted just when the model finds the site clean with it" (
  wanted: List<Crowded>,
  spacing: Small,
  margin: Small,
) {
  var site = Site { limits: Limits { spacing_khz: spacing, margin_khz: margin - 1 }, carriers: [] }
  for khz in wanted {
    is_granted = site.refusal(anywhere, khz) is none
    after = site.carriers.map(carrier => Int(carrier)) + [khz]
    expect is_granted == model_is_clean(after, spacing, margin - 1)
    if is_granted { site.carriers.push(khz) }
  }
}

test "a site has a misfit just when the model finds a conflict" (
  wanted: List<Crowded>,
  spacing: Small,
  margin: Small,
) {
  carriers = wanted.first_items(8).map(khz => Khz(khz))
  site = Site { limits: Limits { spacing_khz: spacing, margin_khz: margin - 1 }, carriers }
  expect (site.find_misfit() is none)
    == model_is_clean(carriers.map(khz => Int(khz)), spacing, margin - 1)

  if site.find_misfit() is some(misfit) {
    conflicts = model_conflicts(carriers.map(khz => Int(khz)), spacing, margin - 1)
    expect conflicts.any(parts => parts.has(misfit))
  }
}
