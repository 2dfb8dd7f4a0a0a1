// An orb web as it hangs in the world: its silk, its motion and its maker.
import ./design { Design }
import ./sway { Sway }
import ./weaver { Weaver }
import ./web { Silk, Web }

pub type Orb { pub readonly web: Web, pub readonly weaver: Weaver, pub readonly sway: Sway }

pub fn Orb.new(design: Design, supply: Silk) -> Orb {
  web = Web(supply)
  Orb { web, weaver: Weaver(design, web), sway: Sway() }
}

pub fn Orb.step(edit self, seconds: F32, time: F32) {
  if @weaver.next(edit @web) is some(strand) {
    @sway.follow(@web, @weaver.design)
    @weaver.lay(edit @web, strand)
  }

  @sway.step(seconds, time)
}
