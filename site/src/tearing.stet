// Tears holes in a web.
import ./web { Strand, Web, have_same_spots }

// Tears out the strands that are hit, those that this leaves dangling, and any scrap that no longer
// hangs from a twig. Returns them all.
pub fn rip(edit web: Web, is_hit: fn(Strand) -> Bool) -> List<Strand> {
  claim has_only_lost(web, old web, result)
  claim if every strand in old web.strands { not is_hit(strand) } { result.is_empty() }
  claim if result.is_empty() { identical(web, old web) }

  lost = tear_each(edit web, is_hit)
  if lost.is_empty() { return lost }
  lost + drop_scraps(edit web)
}

// The web is as it was before, but for these strands, whose silk now counts as torn.
pub spec fn has_only_lost(web: Web, before: Web, lost: [Strand]) -> Bool {
  is_permutation(web.strands + lost, before.strands)
    and (every strand in web.strands { before.strands.has(strand) })
    and have_same_spots(web.knots, before.knots)
    and (web.anchors, web.supply, web.reserve) == (before.anchors, before.supply, before.reserve)
    and web.torn == before.torn + lost.sum(strand => strand.length)
}

fn drop_scraps(edit web: Web) -> List<Strand> {
  claim has_only_lost(web, old web, result)

  hangs = web.hanging_knots()
  tear_each(edit web, strand => not hangs[strand.from])
}

fn tear_each(edit web: Web, is_hit: fn(Strand) -> Bool) -> List<Strand> {
  claim has_only_lost(web, old web, result)
  claim result.is_empty() == not (old web.strands).any(is_hit)
  claim if result.is_empty() { identical(web, old web) }

  var lost = List<Strand>()
  while web.strands.find_where(is_hit) is some(index) {
    invariant has_only_lost(web, old web, lost)
    invariant if lost.is_empty() { identical(web, old web) } else { (old web.strands).any(is_hit) }

    lost.append(web.tear(index))
  }

  lost
}
