// The spec's rules, written as plainly as possible. It shares nothing with spectrum.stet.

// Returns the carriers that take part in each conflict on a site.
pub fn model_conflicts(carriers: [Int], spacing: Int, margin: Int) -> List<List<Int>> {
  var found = List<List<Int>>()
  for i, a in carriers {
    for j, b in carriers {
      if j == i { continue }
      if (a - b).abs() < spacing { found.push([a, b]) }
      for k, victim in carriers {
        if k == i or k == j { continue }
        if (2 * a - b - victim).abs() <= margin { found.push([a, b, victim]) }
        for l, c in carriers {
          if l == i or l == j or l == k { continue }
          if (a + b - c - victim).abs() <= margin { found.push([a, b, c, victim]) }
        }
      }
    }
  }

  found
}

pub fn model_is_clean(carriers: [Int], spacing: Int, margin: Int) -> Bool {
  model_conflicts(carriers, spacing, margin).is_empty()
}
