// What the journal says about a web.
import ./report { Report }
import ./scenes { Scene }

pub table Ending | label: Str {
  eaten          | "Eaten"
  blew_away      | "Blew away"
}

pub data Figures {
  scene: Scene,
  morning: Int,
  supply_centimeters: Int,
  spacing: F32,
  caught: Int,
  missed: Int,
  tears: Int,
  torn_centimeters: Int,
}

// A web that has ended. `web` tells it from the others that were begun since the page was opened.
pub data Entry { web: Int, figures: Figures, ending: Ending }

// The webs since the page was opened: how many she has set out to build, and the `entries` of those
// that have ended, oldest first.
pub type Logbook { pub readonly webs_begun: Int = 0, pub readonly entries: List<Entry> = [] }
  // No web is recorded twice, or before it's begun.
  claim every later in 0..@entries.size {
    every earlier in 0..later { @entries[earlier].web < @entries[later].web }
  }
  claim every entry in @entries { entry.web <= @webs_begun }

pub fn Logbook.new() -> Logbook { Logbook {} }

// Whether the latest web has no entry yet.
pub spec fn Logbook.is_open(self) -> Bool {
  every entry in @entries { entry.web < @webs_begun }
}

pub fn Logbook.begin_web(edit self) { @webs_begun += 1 }

pub fn Logbook.end_web(edit self, figures: Figures, ending: Ending) {
  proved require @is_open()

  @entries.push(Entry { web: @webs_begun, figures, ending })
}

// These are copied from the notebook, so that the two can't disagree. There are none without a web.
pub fn Figures.of(report: Report) -> Figures? {
  claim identical(result?.spacing, report.shown_spacing)

  Figures {
    scene: report.scene,
    morning: report.morning,
    supply_centimeters: report.supply_centimeters,
    spacing: try report.shown_spacing,
    caught: report.flies.caught,
    missed: report.flies.missed,
    tears: report.tears,
    torn_centimeters: report.shares
      .filter(share => share.use == :torn)
      .sum(share => share.centimeters),
  }
}
