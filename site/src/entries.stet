// What the journal says about a web.
import ./report { Report }
import ./scenes { Scene }

pub table Ending | label: Str {
  eaten          | "Eaten"
  blew_away      | "Blew away"
}

pub data Figures {
  scene: Scene,
  morning: Int,
  supply_centimeters: Int,
  spacing: F32,
  caught: Int,
  missed: Int,
  tears: Int,
  torn_centimeters: Int,
}

// A web that has ended. `web` tells it from the others that were begun since the page was opened.
pub data Entry { web: Int, figures: Figures, ending: Ending }

// These are copied from the notebook, so that the two can't disagree. There are none without a web.
pub fn Figures.of(report: Report) -> Figures? {
  claim identical(result?.spacing, report.shown_spacing)

  Figures {
    scene: report.scene,
    morning: report.morning,
    supply_centimeters: report.supply_centimeters,
    spacing: try report.shown_spacing,
    caught: report.flies.caught,
    missed: report.flies.missed,
    tears: report.tears,
    torn_centimeters: report.shares
      .filter(share => share.use == :torn)
      .sum(share => share.centimeters),
  }
}
