// Mornings in the hedge: the twigs, the web among them, and how one web follows another.
import shading { Vec2, sin, vec2 }
import ./anchors { Gap }
import ./camera { Camera }
import ./design { Design }
import ./entries { Ending, Figures, Logbook }
import ./geometry
import ./insects { Insect }
import ./layout { Viewport }
import ./litter { Litter }
import ./morning { Morning, is_carried_over }
import ./orb { Orb }
import ./report { Report }
import ./rows { Rows }
import ./scenes { Drawing, Scene, Scenery }
import ./spider { Spider }
import ./stroke { Pointer, Tool, fingertip }
import ./twigs { Twig }
import ./web { Silk }

part naturalist

pub const step_seconds: F32 = 1.0 / 60.0
const seconds_between_visits: F32 = 9

// How long she puts up with a web that she can't mend.
const patience_seconds: F32 = 25

// What a web is planned from. With the same supply, it always gives the same design.
data Site { anchors: List<Vec2>, seed: Int }

fn Site.design(self, supply: Silk) -> Design? { Design.fitted(@anchors, supply, @seed) }

spec fn Site.is_paid_for(self, supply: Silk) -> Bool {
  opaque
  @design(supply) is not none
}

// `rows` and `gap` are what the naturalist asked for. `orb` is none while there's nowhere to build.
// `site` is her latest web's, until a stroke or a new scene makes her move.
pub type World {
  pub readonly camera: Camera,
  pub readonly scenery: Scenery,
  pub readonly pointer: Pointer = Pointer {},
  pub readonly morning: Morning,
  pub readonly logbook: Logbook = Logbook(),
  pub readonly rows: Rows = :her_choice,
  pub readonly gap: Gap? = none,
  pub readonly orb: Orb? = none,
  site: Site? = none,
  pub readonly time: F64 = 0.0,
  pub readonly litter: Litter = Litter {},
  pub readonly insects: List<Insect> = [],
  visits: Int = 0,
  quiet_seconds: F32 = 0,
}
  // Whatever the naturalist does, each of the web's anchors is on a twig that's still there.
  claim if @orb is some(orb) { anchors.are_on(orb.weaver.design.anchors, @scenery.twigs) }
  claim if @site is some(site) { anchors.are_on(site.anchors, @scenery.twigs) }
  // While a web is up, that's its site, and she could build it again.
  claim if @orb is some(orb) {
    @site is some(site)
      and identical(site.anchors, orb.weaver.design.anchors)
      and site.is_paid_for(@morning.supply)
  }
  // She only waits while she has no web, and a stroke of Prune is under way.
  claim @pointer.waiting_at() is none or (@orb is none and @pointer.stroke?.tool == :prune)
  // The web's supply is the morning's.
  claim if @orb is some(orb) { orb.web.supply == @morning.supply }
  // Every web is asked for the rows that the naturalist chose.
  claim if @orb is some(orb) { orb.weaver.rows == @rows }
  // No web is recorded while it's still up.
  claim @orb is none or @logbook.is_open()
  // The picture doesn't depend on which windows the web has been shown in since it was begun.
  claim @camera.is_aimed_at(@site?.anchors)

pub fn World.new(
  scene: Scene,
  supply: Silk,
  viewport: Viewport,
  drawings: [Drawing] = [],
) -> World {
  claim result.morning == Morning.first(supply) and result.rows == :her_choice

  var world = World {
    camera: Camera(viewport),
    scenery: Scenery(scene, drawings),
    morning: Morning.first(supply),
  }

  world.begin_web(world.spider().at)
  world
}

// ## The window

pub fn World.resize(edit self, viewport: Viewport) {
  // Changing the window never changes the web, its repairs or its silk.
  claim identical(self, World { ..old self, camera: @camera, pointer: @pointer })
  claim identical(@pointer.stroke, old @pointer.stroke)
  claim @camera.viewport == viewport and identical(@camera.home, old @camera.home)
  claim if viewport == old @camera.viewport { identical(self, old self) }

  if viewport == @camera.viewport { return }
  @pointer.at = none
  @camera.resize(viewport, @site?.anchors)
}

pub proof fn turning_back_restores_the_picture(before: World, other: Viewport) {
  claim identical(
    resized(resized(before, other), before.camera.viewport).camera.view,
    before.camera.view,
  )
}

fn resized(take world: World, viewport: Viewport) -> World {
  world.resize(viewport)
  world
}

// ## Time passing

pub fn World.step(edit self) {
  // The picture never moves by itself.
  claim identical(@camera.view, old @camera.view)

  // The next morning only comes once she has eaten her web, and she lives on what that leaves her.
  claim if old @orb is some(orb) and orb.is_eaten() {
    @morning.number == old @morning.number + 1
      and is_carried_over(@morning.supply, orb.web.supply - orb.web.torn + 3000 * orb.flies.caught)
  } else {
    @morning == old @morning
  }

  claim @morning.first_supply == old @morning.first_supply and @rows == old @rows

  // No morning costs her a web that she could pay for, and she never forgets her site with time.
  claim if old @orb is none { identical(@site, old @site) } else { @has_not_lost_out(old self) }

  @greet_the_morning()
  @time += step_seconds
  @litter.step(step_seconds)
  for edit insect in @insects { insect.fly(step_seconds, F32(@time)) }
  if edit @orb is some(orb) {
    orb.step(step_seconds, F32(@time))
    for edit insect in @insects { insect.meet(edit orb, edit @litter, step_seconds) }
  }

  @insects.retain(insect => not insect.is_gone(@camera.view))
  @break_the_quiet()
}

// When she has rested for a while, an insect comes by, or she gives up on a ruined web.
fn World.break_the_quiet(edit self) {
  @quiet_seconds = if @orb?.errand is some(:resting) { @quiet_seconds + step_seconds } else { 0 }
  if @orb?.weaver.has_run_out == true {
    if @quiet_seconds > patience_seconds { @eat_web() }
  } else if @quiet_seconds > seconds_between_visits and @orb is some(orb) {
    @quiet_seconds = 0
    @visits += 1
    @insects.push(Insect.arriving(@visits, orb, @camera.view))
  }
}

fn World.eat_web(edit self) {
  if edit @orb is some(orb) {
    for edit insect in @insects { insect.escape(edit orb) }
    orb.begin_eating()
  }
}

fn World.greet_the_morning(edit self) {
  orb = @orb else return
  if orb.is_eaten() {
    @replace_web(:eaten(@morning.next(orb.web.torn, orb.flies.caught)))
  }
}

// Lets the spider work unseen. That's quick, since the silk only moves in the last two seconds.
pub fn World.skip(edit self, seconds: Int) {
  for _ in 0..(seconds - 2) * 60 {
    @time += step_seconds
    if edit @orb is some(orb) { orb.work(step_seconds, F32(@time)) }
  }

  for _ in 0..2 * 60 { @step() }
}

// With no web to work on, she dangles from somewhere overhead.
pub fn World.spider(self) -> Spider {
  dangling_at = camera.middle(@camera.view) + vec2(sin(F32(@time) * 1.4) * 5, -48)
  @orb?.spider else Spider(@pointer.waiting_at() else dangling_at)
}

// ## From one web to the next

// Why a web comes down. She's `moving` if a twig, a prune or a marked gap has her build elsewhere.
type Cause =
  | eaten(next: Morning)
  | starting_over(supply: Silk, rows: Rows)
  | new_scene(Scene)
  | moving

// Whether she can still fall back on the place where that web hung.
table keeps_site(cause: Cause) -> Bool {
  :eaten(_) or :starting_over(_, _) => true
  :new_scene(_) or :moving          => false
}

fn World.morning_after(self, cause: Cause) -> Morning {
  match cause {
    :eaten(next) => next
    :starting_over(supply, _) => Morning.first(supply)
    :new_scene(_) => Morning.first(@morning.first_supply)
    :moving => @morning
  }
}

// Takes down her web, if she has one, and begins the next, if there's a gap.
fn World.replace_web(edit self, cause: Cause) {
  spider_at = @take_web_down(cause)
  @morning = @morning_after(cause)
  if cause is :starting_over(_, rows) { @rows = rows }
  if cause is :new_scene(scene) {
    @scenery.open(scene)
    (@gap, @camera, @pointer.at) = (none, Camera(@camera.viewport), none)
  }

  @begin_web(spider_at)
}

// This comes before any change to the twigs or the supply that the web relies on. It returns where
// the spider was.
fn World.take_web_down(edit self, cause: Cause) -> Vec2 {
  claim @orb is none and @pointer.waiting_at() is none
  claim if keeps_site(cause) { identical(@site, old @site) } else { @site is none }

  // The picture stays where it is, and becomes the one that turning back restores.
  claim @camera.is_home() and identical(@camera.view, old @camera.view)

  // A web is recorded if she ate it or had begun its spiral, with the figures in its notebook.
  claim if old @orb is some(orb) and (cause is :eaten(_) or orb.has_begun_spiral()) {
    @logbook.entries.last() is some(entry)
      and identical(@logbook.entries, old @logbook.entries + [entry])
      and entry.ending == (if cause is :eaten(_) { Ending.eaten } else { :blew_away })
      and identical(some(entry.figures), Figures.of(Report.of(old self)))
  } else {
    identical(@logbook.entries, old @logbook.entries)
  }

  (spider_at, last_shown) = (@spider().at, Figures.of(Report.of(self)))
  @camera.settle()
  @pointer.set_waiting(none)
  if not keeps_site(cause) { @site = none }
  if @orb.take() is some(old_orb) {
    ending: Ending = if cause is :eaten(_) { :eaten } else { :blew_away }
    @litter.add(old_orb.wisps_of(old_orb.web.strands))
    if ending == :eaten or old_orb.has_begun_spiral() {
      figures = last_shown else panic("a web has no figures")
      @logbook.end_web(figures, ending)
    }
  }

  for edit insect in @insects { insect.release() }
  spider_at
}

fn World.begin_web(edit self, spider_at: Vec2) {
  proved require @camera.is_home() and @pointer.waiting_at() is none

  // What she finds depends on the window, so she falls back on the place where she last built.
  @logbook.begin_web()
  found = @best_frame().map(frame => Site { anchors: frame, seed: @logbook.webs_begun })
  (site, design) = plan(found, @morning.supply) else plan(@site, @morning.supply) else return
  (@site, @orb) = (site, Orb(design, @morning.supply, spider_at, rows: @rows))
}

fn plan(wanted: Site?, supply: Silk) -> (Site, Design)? {
  claim (result is not none) == (wanted is some(site) and site.is_paid_for(supply))

  site = try wanted
  (site, try site.design(supply))
}

// Whether she has a web, unless the supply won't pay for one where she had last built. If it won't,
// she still remembers that place.
spec fn World.has_not_lost_out(self, before: World) -> Bool {
  site = before.site else return true
  @orb is not none or (not site.is_paid_for(@morning.supply) and identical(@site, before.site))
}

fn World.best_frame(self) -> List<Vec2>? {
  anchors.find(
    @scenery.twigs,
    @camera.view,
    @gap,
    hidden: camera.hidden(@camera.view, @camera.viewport),
  )
}
