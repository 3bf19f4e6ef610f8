// Terms and lemmas that only the proofs about the radio rules need.
part of spectrum

// The two parts by which the search finds a hit.
spec fn chosen_parts(hit: Hit, newcomer: Khz) -> (Khz, Khz) {
  if hit.low == newcomer { return (hit.high, hit.minus) }
  if hit.high == newcomer { return (hit.low, hit.minus) }
  (hit.low, hit.high)
}

spec fn pairs_clash(p: Pair, q: Pair, margin: Int) -> Bool {
  mix_hits(p.low, p.high, q.low, q.high, margin) or mix_hits(q.low, q.high, p.low, p.high, margin)
}

proof fn no_clash_means_phantom_free(carriers: [Khz], pairs: [Pair], margin: Int) {
  require every low in carriers {
    every high in carriers { low > high or pairs.has(Pair { low, high }) }
  }

  require every p in pairs {
    every q in pairs { not pairs_clash(p, q, margin) }
  }

  claim is_phantom_free(carriers, margin)
}

proof fn no_hits_means_phantom_free(carriers: [Khz], margin: Int) {
  require every hit: Hit { not is_hit_among(hit, carriers, margin) }
  claim is_phantom_free(carriers, margin)

  prove every a in carriers {
    every b in carriers {
      every c in carriers {
        every victim in carriers { not mix_hits(a, b, c, victim, margin) }
      }
    }
  } by {
    prove not is_hit_among(
      Hit { low: min(a, b), high: max(a, b), minus: c, victim },
      carriers,
      margin,
    )
  }
}

// The sum of `a` and `b` is clear of the newcomer's own double, and of its sum with any other
// carrier.
pub spec fn misses_sum(site: Site, newcomer: Khz, a: Khz, b: Khz) -> Bool {
  margin = site.limits.margin_khz
  (a == b or distance(a + b, 2 * newcomer) > margin) and every partner in site.carriers {
    partner == a or partner == b or distance(a + b, newcomer + partner) > margin
  }
}

pub proof fn room_is_told_by_sums(site: Site, newcomer: Khz) {
  require is_clean(site.carriers, site.limits)
  claim is_clean(site.carriers + [newcomer], site.limits) == every a in site.carriers {
    distance(a, newcomer) >= site.limits.spacing_khz
      and every b in site.carriers { misses_sum(site, newcomer, a, b) }
  }
}

pub proof fn order_is_ignored(site: Site, added: [Khz], shuffled: [Khz]) {
  require is_clean(site.carriers + added, site.limits)
  require has_no_repeats(shuffled) and every khz in shuffled { added.has(khz) }
  claim is_clean(site.carriers + shuffled, site.limits)
}
