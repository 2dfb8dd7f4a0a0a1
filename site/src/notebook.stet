// The naturalist's notebook: what the spider is doing, and where her silk has gone.
import ./report { Report }

fn meters(centimeters: Int) -> Text { "{centimeters / 100}.{(centimeters % 100).zero_pad(2)} m" }

pub view Notebook(report: Report) {
  <aside class="notebook glass" aria-label="Notebook">
    <h1>"A Web Between Twigs"</h1>
    <p class="activity" role="status">{report.activity.note}</p>
    <div class="spool" aria-hidden="true">
      for share in report.shares {
        <span class="silk-{share.use.name}" style.flex-grow={share.centimeters}></span>
      }
    </div>
    <dl class="ledger">
      for share in report.shares {
        <div class="silk-{share.use.name}" class.unused={share.centimeters == 0}>
          <dt>{share.use.label}</dt>
          <dd>{meters(share.centimeters)}</dd>
        </div>
      }
      <div class="total"><dt>"Supply"</dt><dd>{meters(report.supply_centimeters)}</dd></div>
    </dl>
    if report.spacing is some(spacing) {
      <ul class="tally">
        <li>"Rows {spacing.to_fixed(1)} mm apart"</li>
        <li>{report.turnbacks.with_noun("turnback")}</li>
        <li>{report.repairs.with_noun("tear")}</li>
      </ul>
    }
  </aside>
}
