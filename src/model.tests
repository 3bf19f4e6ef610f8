// The spec's rules, written as plainly as possible. It shares nothing with spectrum.stet.

// Returns the carriers that take part in each conflict on a site.
pub fn model_conflicts(carriers: [Int], spacing: Int, margin: Int) -> List<List<Int>> {
  var found = List<List<Int>>()
  for i, a in carriers {
    for j, b in carriers {
      if j == i { continue }
      if (a - b).abs() < spacing { found.push([a, b]) }
      for k, victim in carriers {
        if k == i or k == j { continue }
        if (2 * a - b - victim).abs() <= margin { found.push([a, b, victim]) }
        for l, c in carriers {
          if l == i or l == j or l == k { continue }
          if (a + b - c - victim).abs() <= margin { found.push([a, b, c, victim]) }
        }
      }
    }
  }

  found
}

pub fn model_is_clean(carriers: [Int], spacing: Int, margin: Int) -> Bool {
  model_conflicts(carriers, spacing, margin).is_empty()
}

// Returns each phantom that lands within the margin of another carrier, as the lower and the higher
// carrier that are added, the one that's subtracted, the phantom and its victim.
pub fn model_phantoms(carriers: [Int], margin: Int) -> List<List<Int>> {
  var found = List<List<Int>>()
  for a in carriers {
    for b in carriers.filter(b => a <= b) {
      for c in carriers.filter(c => c != a and c != b) {
        for victim in carriers.filter(victim => victim != a and victim != b and victim != c) {
          if (a + b - c - victim).abs() <= margin { found.push([a, b, c, a + b - c, victim]) }
        }
      }
    }
  }

  found
}
