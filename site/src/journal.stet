// The journal: it keeps the ended webs in the browser, and shows them below the present one.
import fields
import json { Json }
import page
import storage
import extra/data_table { Query }
import widgets/dialog
import ./entries { Ending, Entry, Figures }
import ./notebook { meters }
import ./report { Report }

const most_kept = 30

// A later web has a higher `order`.
data Kept { order: Int, figures: Figures, ending: Ending }
Kept is Json

// Each web is a record of its own, so that two tabs can't overwrite each other's.
live book = storage.records<Kept>("journal")

live newest_first =
  @book.all.map((id, kept) => (id, kept)).sorted_by(((id, kept)) => (-kept.order, id[..]))

pub var is_open = false

pub fn open() { @is_open = true }

pub fn keep(entry: Entry) {
  // The clock puts the webs of several tabs in order, but it may have been turned back.
  order = max(Clock.now().ms(), (@newest_first.first()?.1.order else 0) + 1)
  @book.set(page.uuid(), Kept { order, figures: entry.figures, ending: entry.ending })
  forget_all_but(most_kept)
}

fn forget_all_but(count: Size) {
  for rank, (id, _) in copy @newest_first {
    if rank >= count { @book.remove(id) }
  }
}

data Row {
  id: Text,
  web: Text,
  scene: Text,
  morning: Text,
  supply: Text,
  spacing: Text,
  caught: Text,
  missed: Text,
  tears: Text,
  torn: Text,
}

Row is fields.Fields

fn Row.new(id: Str, web: Str, figures: Figures) -> Row {
  Row {
    id,
    web,
    scene: figures.scene.title,
    morning: "{figures.morning}",
    supply: meters(figures.supply_centimeters),
    spacing: "{figures.spacing.to_fixed(1)} mm",
    caught: "{figures.caught}",
    missed: "{figures.missed}",
    tears: "{figures.tears}",
    torn: meters(figures.torn_centimeters),
  }
}

fn rows_for(report: Report, ended: [(Text, Kept)]) -> List<Row> {
  var rows = ended[..min(ended.size, most_kept)].map(
    ((id, kept)) => Row(id, kept.ending.label, kept.figures)
  )
  if Figures.of(report) is some(present) { rows.insert(0, Row("present", "Present web", present)) }
  rows
}

// The rows can't be sorted, since the present web has to come first.
const columns = [
  ("web", "Web", false), ("scene", "Scene", false), ("morning", "Morning", true),
  ("supply", "Supply", true), ("spacing", "Row spacing", true), ("caught", "Caught", true),
  ("missed", "Missed", true), ("tears", "Tears", true), ("torn", "Torn away", true),
].map(
  ((field, label, numeric)) => data_table.column(field, label, sortable: false, numeric: numeric)
)

pub view Journal(report: Report) {
  live rows = rows_for(report, @newest_first)
  live table = data_table.table(@rows, row => row.id, columns, Query { page_size: most_kept + 1 })

  <dialog.Dialog class="journal" aria-label="Journal of webs" on.close={@is_open = false}>
    <header>
      <h2>"Journal"</h2>
      <button class="ghost" on.click={forget_all_but(0)}>"Clear journal"</button>
      <button autofocus on.click={@is_open = false}>"Close"</button>
    </header>
    <data_table.Table table={@table} label="Webs" tabindex="0" empty="There are no webs yet."/>
  </dialog.Dialog>
}
