import ./model { model_is_clean }
import ./spectrum { Band, Limits }

fn sieve_of(take carriers: List<Khz>, spacing_khz: Khz = 300, margin_khz: Margin = 100) -> Sieve {
  Sieve(Site { limits: Limits { spacing_khz, margin_khz }, carriers })
}

fn Sieve.keep_free(self, wanted: [Khz]) -> List<Khz> { wanted.filter(khz => @has_room(khz)) }

test "the sieve keeps the spacing and the margin to the kilohertz" {
  sieve = sieve_of([500_000, 502_000])
  expect sieve.keep_free([499_700, 499_701, 500_000, 500_299, 500_300]) == [499_700, 500_300]
  expect sieve.keep_free([503_899, 503_900, 504_100, 504_101]) == [503_899, 504_101]
  expect sieve.keep_free([500_949, 500_950, 501_050, 501_051]) == [500_949, 501_051]
}

test "a phantom below zero isn't folded back, but its margin may reach above zero" {
  expect sieve_of([170_000, 520_000]).keep_free([180_000]) == [180_000]
  expect sieve_of([1000, 2050]).keep_free([1, 50, 51]) == [51]
}

test "the sieve works at the ends of the ranges" {
  expect sieve_of([1, 100_000_000], 1, 100_000_000).keep_free([2, 99_999_999]).is_empty()
  expect sieve_of([1], 100_000_000, 0).keep_free([100_000_000]).is_empty()
  expect sieve_of([]).keep_free([1, 100_000_000]) == [1, 100_000_000]
}

// These are narrow, so that near misses and ties are common. The margin may exceed the spacing.
type Crowded = Khz where it <= 80
type Small = Khz where it <= 5

test "the sieve keeps just what the model and a single claim's check do, in any order" (
  wanted: List<Crowded>,
  spacing: Small,
  margin: Small,
) {
  var site = Site { limits: Limits { spacing_khz: spacing, margin_khz: margin - 1 }, carriers: [] }
  for khz in wanted.first_items(12) {
    if model_is_clean(site.carriers.map(each => Int(each)) + [khz], spacing, margin - 1) {
      site.carriers.push(khz)
    }
  }

  tried = List.filled_by(170, i => Khz(i + 1)) + wanted.map(khz => Khz(khz))
  free = Sieve(site).keep_free(tried)
  carriers = site.carriers.map(each => Int(each))
  expect free == tried.filter(khz => model_is_clean(carriers + [khz], spacing, margin - 1))
  expect free
    == tried.filter(khz => site.refusal([Band { low_khz: 1, high_khz: 170 }], khz) is none)
}
