// What the naturalist writes down about the world.
import ./morning { Morning, put_by }
import ./orb { Flies, Orb }
import ./scenes { Scene }
import ./web { Kind, Silk, Strand, Web, silk_per_meter }
import ./world { World }

pub table Activity | note: Str {
  wanting_twigs    | "She needs a gap to span. Draw two or three twigs around one."
  wanting_anchors  | "She can't span that gap. Draw twigs around it, or mark another."
  awaiting_prune   | "She waits until you've finished pruning."
  framing          | "She strings a frame between the anchors."
  laying_spokes    | "Each new spoke goes into the widest angle."
  meshing          | "She knits the hub together."
  scaffolding      | "She winds a scaffold outward, to eat again later."
  winding          | "She winds the sticky spiral inward."
  startled         | "Something has torn the web!"
  hunting          | "She has caught a fly."
  patching         | "She patches the hole from her reserve."
  waiting          | "She waits at the hub. Try tearing a hole."
  spent            | "She hasn't the silk to mend it all. Soon she'll eat it."
  eating_threads   | "She eats the spiral and the hub."
  eating_spokes    | "She reels in the spokes, and eats them."
  eating_frame     | "Last of all, she eats the frame."
  fed              | "She has eaten her web. Morning is coming."
}

pub table Use | label: Str {
  frame       | "Frame"
  spokes      | "Spokes and hub"
  scaffold    | "Scaffold"
  spiral      | "Sticky spiral"
  patches     | "Patches"
  torn        | "Torn away"
  reserve     | "In reserve"
}

pub data Share { key use: Use, centimeters: Int }

// How a morning's supply came from the one before, in centimeters.
pub data Sum { yesterday: Int, torn: Int, put_by: Int, made_up: Int, let_go: Int, today: Int }

// The first morning has no `sum`.
pub data Report {
  activity: Activity,
  scene: Scene,
  morning: Int,
  sum: Sum?,
  supply_centimeters: Int,
  shares: List<Share>,
  shown_spacing: F32? = none,
  turnbacks: Int = 0,
  tears: Int = 0,
  flies: Flies = Flies {},
  put_by_centimeters: Int = 0,
  can_eat: Bool = false,
}

pub fn Report.of(world: World) -> Report {
  claim result.shares.sum(share => share.centimeters) == result.supply_centimeters
  claim result.supply_centimeters == (world.morning.supply + 50) / 100
  claim if world.orb is some(orb) { result.shares == shares_of(orb.web) }
  claim if world.orb is some(orb) and orb.has_begun_spiral() {
    identical(result.shown_spacing, orb.weaver.spacing.wound)
  } else {
    identical(result.shown_spacing, world.orb?.weaver.spacing.planned)
  }

  claim result.morning == world.morning.number and result.flies == (world.orb?.flies else Flies {})
  claim result.put_by_centimeters == 30 * result.flies.caught
  claim if result.sum is some(sum) { sum.today == result.supply_centimeters }

  (number, sum) = (world.morning.number, sum_of(world.morning))
  supply_centimeters = to_centimeters(world.morning.supply)
  orb = world.orb else {
    activity: Activity = if world.pointer.waiting_at() is not none {
      :awaiting_prune
    } else if world.gap is none {
      :wanting_twigs
    } else {
      :wanting_anchors
    }

    shares = shares_of(Web(world.morning.supply, 0))
    return Report {
      activity,
      scene: world.scenery.scene,
      morning: number,
      sum,
      supply_centimeters,
      shares,
    }
  }

  Report {
    activity: activity_of(orb),
    scene: world.scenery.scene,
    morning: number,
    sum,
    supply_centimeters,
    shares: shares_of(orb.web),
    shown_spacing: orb.weaver.spacing.shown(),
    turnbacks: orb.weaver.winding.turnbacks,
    tears: orb.weaver.tears,
    flies: orb.flies,
    put_by_centimeters: to_centimeters(put_by(orb.flies.caught)),
    can_eat: orb.meal is none,
  }
}

// This rounds the running total too, so that the sum comes out as it's printed.
fn sum_of(today: Morning) -> Sum? {
  claim (result is none) == (today.number == 1)
  claim if result is some(sum) and today.yesterday is some(last) {
    sum.yesterday - sum.torn + sum.put_by + sum.made_up - sum.let_go == sum.today
      and (sum.yesterday, sum.today) == ((last.supply + 50) / 100, (today.supply + 50) / 100)
      and -100 < sum.torn * 100 - last.torn < 100
      and -100 < sum.put_by * 100 - last.put_by < 100
      and (sum.made_up == 0 or (sum.made_up > 0 and sum.today == 800))
      and (sum.let_go == 0 or (sum.let_go > 0 and sum.today == 3000))
  }

  last = try today.yesterday
  (began, ended) = (to_centimeters(last.supply), to_centimeters(today.supply))
  kept = to_centimeters(last.supply - last.torn)
  fed = to_centimeters(last.supply - last.torn + last.put_by)
  Sum {
    yesterday: began,
    torn: began - kept,
    put_by: fed - kept,
    made_up: max(ended - fed, 0),
    let_go: max(fed - ended, 0),
    today: ended,
  }
}

fn activity_of(orb: Orb) -> Activity {
  match orb.errand {
    :resting => if orb.weaver.has_run_out { :spent } else { :waiting }
    :hunting(_) => :hunting
    :startled(_) => :startled
    :going_to(strand) | :spinning(strand) | :casting(strand, _) => labels(strand).0
    :eating => match orb.meal?.course {
      some(:threads) => :eating_threads
      some(:spokes) => :eating_spokes
      some(:frame) => :eating_frame
      none => :fed
    }
  }
}

fn labels(strand: Strand) -> (Activity, Use) {
  if strand.is_repair() { return (:patching, :patches) }
  match strand.kind {
    :frame => (:framing, :frame)
    :spoke => (:laying_spokes, :spokes)
    :hub => (:meshing, :spokes)
    :scaffold => (:scaffolding, :scaffold)
    :spiral => (:winding, :spiral)
  }
}

// Rounding the running total, and not each share, makes the rounded figures add up too.
fn shares_of(web: Web) -> List<Share> {
  claim result.map(share => share.use) == Use.all
  claim result.sum(share => share.centimeters) == (web.supply + 50) / 100

  // Each figure is within a centimeter of the silk that its label names.
  claim every share in result {
    -100 < share.centimeters * 100 - silk_for(share.use, web) < 100
  }

  silk = silk_by_use(web)
  Use.all.map(use => {
    before = silk[..Int(use)].sum()
    Share { use, centimeters: to_centimeters(before + silk[Int(use)]) - to_centimeters(before) }
  })
}

fn silk_by_use(web: Web) -> List<Int> {
  claim result.size == Use.all.size and result.sum() == web.supply
  claim every use: Use { result[Int(use)] == silk_for(use, web) }
  claim every silk in result { silk >= 0 }

  var silk = List.filled(Use.all.size, 0)
  for at, strand in web.strands {
    invariant silk[0] == first_woven(web.strands[..at], :frame)
    invariant silk[1]
      == first_woven(web.strands[..at], :spoke) + first_woven(web.strands[..at], :hub)
    invariant silk[2] == first_woven(web.strands[..at], :scaffold)
    invariant silk[3] == first_woven(web.strands[..at], :spiral)
    invariant silk[4] == repaired(web.strands[..at])
    invariant silk[0] + silk[1] + silk[2] + silk[3] + silk[4]
      == web.strands[..at].sum(laid => laid.length)

    silk[Int(labels(strand).1)] += strand.length
  }

  silk[Int(Use.torn)] = web.torn
  silk[Int(Use.reserve)] = web.reserve
  silk
}

// What each row of the notebook means. This says so without `labels`, which the code goes by.
spec fn silk_for(use: Use, web: Web) -> Int {
  match use {
    :frame => first_woven(web.strands, :frame)
    :spokes => first_woven(web.strands, :spoke) + first_woven(web.strands, :hub)
    :scaffold => first_woven(web.strands, :scaffold)
    :spiral => first_woven(web.strands, :spiral)
    :patches => repaired(web.strands)
    :torn => web.torn
    :reserve => web.reserve
  }
}

spec fn first_woven(strands: [Strand], kind: Kind) -> Int {
  strands.sum(strand => {
    if strand.kind == kind and strand.repair is none { strand.length } else { 0 }
  })
}

spec fn repaired(strands: [Strand]) -> Int {
  strands.sum(strand => if strand.repair is not none { strand.length } else { 0 })
}

fn to_centimeters(silk: Int) -> Int { (silk * 100 + silk_per_meter / 2) / silk_per_meter }
