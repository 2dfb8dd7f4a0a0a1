// The web as knots and strands, with the silk that's left to add to it. Everything here is a whole
// number, and other modules can only change a Web through these methods, so its rules hold whatever
// the spider, the insects and the naturalist do.

// Silk is measured in tenths of a millimeter.
pub type Silk = Size
pub type Length = Silk where it > 0
pub const silk_per_millimeter = 10
pub const silk_per_meter = 1000 * silk_per_millimeter

// The scaffold is a dry, open spiral, which the spider eats again as the sticky one replaces it.
pub type Kind = frame | spoke | hub | scaffold | spiral

pub fn Kind.is_skeleton(self) -> Bool { self is :frame | :spoke }

// A place to tie silk: an anchor on a twig, or some way along a line of the frame or the spokes.
pub type Spot = twig(anchor: Int) | line(line: Int, along: Int)

// `ties` is the number of strands that end here.
pub data Knot { spot: Spot, ties: Int = 0 }

// Which line of the frame or the spokes a strand is part of, and how far along that it starts.
pub data Stretch { line: Size, start: Silk }

// Whether silk of this stretch and length covers the tenth of a millimeter that's `along` a line.
pub spec fn covers(stretch: Stretch?, length: Int, line: Int, along: Int) -> Bool {
  stretch is some(part) and part.line == line and part.start <= along < part.start + length
}

// A repair has the number of the tear that it mends. A web's first tear is number 1.
pub type Repair = Int where it >= 1

// `from` and `to` are positions in the list of knots. Only the frame and spokes have a `stretch`,
// and the first weaving has no `repair`.
pub data Strand {
  from: Size,
  to: Size,
  length: Length,
  kind: Kind,
  stretch: Stretch? = none,
  repair: Repair? = none,
  laid_at_ms: Int = 0,
}

pub fn Strand.is_repair(self) -> Bool { @repair is not none }

pub fn Strand.ends_at(self, knot: Int) -> Bool { @from == knot or @to == knot }

// Whether there's anything here to tie a new strand to.
pub fn Knot.is_held(self) -> Bool { @spot is :twig(_) or @ties > 0 }

// Whether a strand ends here in midair.
fn Knot.is_loose(self) -> Bool { @spot is not :twig(_) and @ties == 1 }

// `anchors` is how many places on twigs there are to tie to. `torn` is silk that was laid and has
// since been torn away. It never returns to the reserve.
pub type Web {
  pub readonly anchors: Size,
  pub readonly supply: Silk,
  pub readonly reserve: Silk,
  pub readonly torn: Silk = 0,
  pub readonly knots: List<Knot> = [],
  pub readonly strands: List<Strand> = [],
}
  // Silk laid plus silk in reserve always equals the starting supply.
  claim silk_in(@strands) + @torn + @reserve == @supply
  // Every strand joins two different knots, and each knot knows how many strands end at it.
  claim are_tied(@strands, @knots)
  // A strand is never alone at a knot, unless the knot is on a twig.
  claim every k in 0..@knots.size { not @knots[k].is_loose() }
  // No two knots are at the same spot.
  claim every k in 0..@knots.size {
    every other in 0..k { @knots[other].spot != @knots[k].spot }
  }
  // A knot on a twig is at an anchor that exists.
  claim every k in 0..@knots.size {
    if @knots[k].spot is :twig(anchor) { 0 <= anchor < @anchors }
  }

spec fn silk_in(strands: [Strand]) -> Int { strands.sum(strand => strand.length) }

spec fn are_tied(strands: [Strand], knots: [Knot]) -> Bool {
  (every strand in strands {
    strand.from != strand.to and strand.from < knots.size and strand.to < knots.size
  }) and (every k in 0..knots.size { knots[k].ties == strands.count(strand => strand.ends_at(k)) })
}

pub spec fn have_same_spots(knots: [Knot], before: [Knot]) -> Bool {
  knots.size == before.size and every k in 0..knots.size { knots[k].spot == before[k].spot }
}

// Each knot is where it was, and has something to hold it if it had before.
pub spec fn still_hold(knots: [Knot], before: [Knot]) -> Bool {
  knots.size >= before.size and every k in 0..before.size {
    knots[k].spot == before[k].spot and if before[k].is_held() { knots[k].is_held() }
  }
}

// Every strand is attached at both ends to a twig or another strand. This says so without the
// counts or the helpers that the code relies on.
pub proof fn both_ends_are_attached(web: Web, index: Size, end: Size) {
  require index < web.strands.size
  require end == web.strands[index].from or end == web.strands[index].to
  claim (web.knots[end].spot is :twig(anchor) and 0 <= anchor < web.anchors)
    or any other in 0..web.strands.size {
      other != index and (web.strands[other].from == end or web.strands[other].to == end)
    }
}

pub fn Web.new(supply: Silk, anchors: Size) -> Web {
  claim result.anchors == anchors and result.torn == 0
  claim result.supply == supply and result.reserve == supply and result.strands.is_empty()

  Web { anchors, supply, reserve: supply }
}

// The knot at a spot. If there's none yet, this makes one that has nothing tied to it.
pub fn Web.knot_at(edit self, spot: Spot) -> Size {
  proved require if spot is :twig(anchor) { 0 <= anchor < @anchors }
  claim result < @knots.size and @knots[result].spot == spot
  claim identical(self, Web { ..old self, knots: @knots })
  claim @knots == old @knots or @knots == old @knots + [Knot { spot }]

  if @knots.find_where(knot => knot.spot == spot) is some(found) { return found }
  @knots.push(Knot { spot })
  @knots.size - 1
}

pub fn Web.holds(self, knot: Size) -> Bool { knot < @knots.size and @knots[knot].is_held() }

// Lays a strand from the reserve, if there's enough, and both ends have something to hold them.
pub fn Web.lay(edit self, strand: Strand) -> Bool {
  spec has_holds = strand.from != strand.to and old @holds(strand.from) and old @holds(strand.to)
  claim result == (has_holds and strand.length <= old @reserve)
  claim if result { @strands == old @strands + [strand] } else { identical(self, old self) }
  claim if result { @reserve == old @reserve - strand.length }
  claim @supply == old @supply and @torn == old @torn and still_hold(@knots, old @knots)

  if strand.from == strand.to or not @holds(strand.from) or not @holds(strand.to) { return false }
  if strand.length > @reserve { return false }
  @reserve -= strand.length
  attach(edit @strands, edit @knots, strand)
  true
}

// Divides a strand in two at an unused knot, `first_part` from its start, so that others can be
// tied there.
pub fn Web.split(edit self, index: Size, knot: Size, first_part: Length) {
  require index < @strands.size and first_part < @strands[index].length
  require knot < @knots.size and @knots[knot].ties == 0
  claim @holds(knot) and still_hold(@knots, old @knots)
  spec divided = (old @strands)[index]
  claim @strands.has(divided.up_to(knot, first_part))
    and @strands.has(divided.beyond(knot, first_part))
  claim every strand in old @strands { strand == divided or @strands.has(strand) }
  claim every strand in @strands {
    (old @strands).has(strand)
      or strand == divided.up_to(knot, first_part)
      or strand == divided.beyond(knot, first_part)
  }

  claim @supply == old @supply and @reserve == old @reserve and @torn == old @torn

  whole = detach(edit @strands, edit @knots, index)
  attach(edit @strands, edit @knots, whole.up_to(knot, first_part))
  attach(edit @strands, edit @knots, whole.beyond(knot, first_part))
}

pub fn Strand.up_to(self, knot: Size, first_part: Length) -> Strand {
  Strand { ..self, to: knot, length: first_part }
}

pub fn Strand.beyond(self, knot: Size, first_part: Length) -> Strand {
  stretch = @stretch.map(whole => Stretch { ..whole, start: whole.start + first_part })
  Strand { ..self, from: knot, length: @length - first_part, stretch }
}

// Tears out a strand, and then any that are left with a loose end. Returns all that were lost.
pub fn Web.tear(edit self, index: Size) -> List<Strand> {
  require index < @strands.size
  claim @supply == old @supply and @reserve == old @reserve
  claim @torn == old @torn + silk_in(result) and have_same_spots(@knots, old @knots)
  claim result.first() == (old @strands)[index]

  // Every strand either stays as it was or is returned, and no sound one is taken.
  claim is_permutation(@strands + result, old @strands)
  claim every strand in @strands { (old @strands).has(strand) }
  claim every k in 1..result.size { was_dangling(result, k, @knots) }

  lost = unravel(edit @strands, edit @knots, index)
  @torn += lost.sum(strand => strand.length)
  lost
}

// Whether the kth strand to be lost was, by then, alone at a knot that isn't on a twig.
spec fn was_dangling(lost: [Strand], k: Int, knots: [Knot]) -> Bool {
  0 <= k < lost.size
    and (was_last_at(lost[k].from, lost, k, knots) or was_last_at(lost[k].to, lost, k, knots))
}

spec fn was_last_at(knot: Size, lost: [Strand], k: Int, knots: [Knot]) -> Bool {
  knot < knots.size
    and knots[knot].spot is not :twig(_)
    and knots[knot].ties == 0
    and every later in 0..lost.size { later <= k or not lost[later].ends_at(knot) }
}

// Whether these knots are a piece of the web that nothing holds up: none of them is on a twig, and
// no strand leads out of them.
spec fn is_adrift(piece: Set<Int>, strands: [Strand], knots: [Knot]) -> Bool {
  (every k in 0..knots.size { not (piece.has(k) and knots[k].spot is :twig(_)) })
    and every strand in strands { piece.has(strand.from) == piece.has(strand.to) }
}

// The spider eats a strand, which returns its silk to the reserve. She leaves one that another
// strand, or a whole piece of the web, hangs from.
pub fn Web.eat(edit self, index: Size) -> Bool {
  require index < @strands.size
  claim @supply == old @supply and @torn == old @torn
  claim if result { @reserve == old @reserve + (old @strands)[index].length }
  claim if result {
    is_permutation(@strands + [(old @strands)[index]], old @strands)
  }

  claim if not result { identical(self, old self) }
  claim every strand in @strands { (old @strands).has(strand) }
  claim every strand in old @strands { strand == (old @strands)[index] or @strands.has(strand) }
  claim still_hold(@knots, old @knots)

  // Eating never cuts a piece of the web adrift.
  claim every piece: Set<Int> {
    if is_adrift(piece, @strands, @knots) { is_adrift(piece, old @strands, old @knots) }
  }

  (from, to) = (@strands[index].from, @strands[index].to)
  if @knots[from].ties == 2 or @knots[to].ties == 2 { return false }

  hangs = @hanging_knots(without: index)
  if not hangs[from] or not hangs[to] { return false }

  eaten = detach(edit @strands, edit @knots, index)
  @reserve += eaten.length
  true
}

// The spider eats a strand, and any that it leaves with a loose end. All return to the reserve.
pub fn Web.reel_in(edit self, index: Size) {
  require index < @strands.size
  claim @supply == old @supply and @torn == old @torn and @anchors == old @anchors
  claim @reserve >= old @reserve + (old @strands)[index].length
  claim every strand in @strands { (old @strands).has(strand) }
  claim have_same_spots(@knots, old @knots)

  eaten = unravel(edit @strands, edit @knots, index)
  @reserve += eaten.sum(strand => strand.length)
}

// Whether a knot is in no piece that's adrift, even `without` one of the strands.
spec fn Web.holds_up(self, knot: Int, without: Size?) -> Bool {
  strands = if without is some(k) and k < @strands.size {
    @strands[..k] + @strands[k + 1..]
  } else {
    @strands
  }

  every piece: Set<Int> { not (piece.has(knot) and is_adrift(piece, strands, @knots)) }
}

// For each knot, whether silk leads from it to a twig, or would `without` one of the strands.
pub fn Web.hanging_knots(self, without: Size? = none) -> List<Bool> {
  claim every k, hangs in result {
    if hangs { @holds_up(k, without) }
  }

  var neighbors = List.filled(@knots.size, List<Int>())
  for index, strand in @strands {
    invariant every k, others in neighbors {
      every other in others { @holds_up(k, without) == @holds_up(other, without) }
    }

    if without == index { continue }
    neighbors[strand.from].push(strand.to)
    neighbors[strand.to].push(strand.from)
  }

  var hangs = List.filled(@knots.size, false), to_visit = List<Int>()
  for k, knot in @knots {
    if knot.spot is :twig(_) { to_visit.push(k) }
  }

  while to_visit.pop() is some(knot) {
    invariant every next in to_visit { @holds_up(next, without) }
    invariant every k in 0..hangs.size {
      if hangs[k] { @holds_up(k, without) }
    }

    if not replace(edit hangs[knot], true) { to_visit.extend(neighbors[knot]) }
  }

  hangs
}

fn unravel(edit strands: List<Strand>, edit knots: List<Knot>, index: Size) -> List<Strand> {
  proved require are_tied(strands, knots)
  claim are_tied(strands, knots) and not knots.any(knot => knot.is_loose())
  claim have_same_spots(knots, old knots)
  claim silk_in(strands) + silk_in(result) == silk_in(old strands)
  claim result.first() == (old strands)[index]
  claim is_permutation(strands + result, old strands)
  claim every k in 1..result.size { was_dangling(result, k, knots) }

  var lost: List<Strand> = [detach(edit strands, edit knots, index)]
  while knots.find_where(knot => knot.is_loose()) is some(loose) {
    invariant every k in 1..lost.size { was_dangling(lost, k, knots) }

    dangling = strands.find_where(strand => strand.ends_at(loose)) else panic("a knot miscounted")
    lost.push(detach(edit strands, edit knots, dangling))
  }

  lost
}

fn attach(edit strands: List<Strand>, edit knots: List<Knot>, strand: Strand) {
  knots[strand.from].ties += 1
  knots[strand.to].ties += 1
  strands.push(strand)
}

fn detach(edit strands: List<Strand>, edit knots: List<Knot>, index: Size) -> Strand {
  proved require are_tied(strands, knots)
  claim are_tied(strands, knots) and have_same_spots(knots, old knots)
  claim result == (old strands)[index] and is_permutation(strands + [result], old strands)
  claim every strand in strands { (old strands).has(strand) }
  claim every strand in old strands { strand == result or strands.has(strand) }
  claim silk_in(strands) + result.length == silk_in(old strands)
  claim every k in 0..knots.size {
    knots[k].ties == (old knots)[k].ties - (if result.ends_at(k) { 1 } else { 0 })
  }

  strand = strands.swap_remove(index)
  knots[strand.from].ties -= 1
  knots[strand.to].ties -= 1
  strand
}
