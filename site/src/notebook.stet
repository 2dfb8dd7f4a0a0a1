// The naturalist's notebook: what the spider is doing, where her silk came from and has gone, and
// what she has caught.
import ./report { Report, Sum }

pub fn meters(centimeters: Int) -> Text {
  "{centimeters / 100}.{(centimeters % 100).zero_pad(2)} m"
}

pub view Notebook(report: Report) {
  <aside class="notebook glass" aria-label="Notebook">
    <header>
      <h1>"A Web Between Twigs"</h1>
      <h2 class="morning">"Morning {report.morning}"</h2>
    </header>
    <p class="activity" role="status">{report.activity.note}</p>
    <div class="spool" aria-hidden="true">
      for share in report.shares {
        <span class="silk-{share.use.name}" style.flex-grow={share.centimeters}></span>
      }
    </div>
    <dl class="ledger">
      for share in report.shares {
        <div class="silk-{share.use.name}" class.unused={share.centimeters == 0}>
          <dt>{share.use.label}</dt>
          <dd>{meters(share.centimeters)}</dd>
        </div>
      }
      <div class="total"><dt>"Supply"</dt><dd>{meters(report.supply_centimeters)}</dd></div>
    </dl>
    if report.shown_spacing is some(spacing) {
      <ul class="tally">
        <li>"Rows {spacing.to_fixed(1)} mm apart"</li>
        <li>{report.turnbacks.with_noun("turnback")}</li>
        <li>{report.tears.with_noun("tear")}</li>
      </ul>
    }
    <ul class="catch">
      <li>
        "{report.flies.caught.with_noun("fly", "flies")} caught, {report.flies.missed} missed"
      </li>
      <li>"{meters(report.put_by_centimeters)} put by for tomorrow"</li>
    </ul>
    if report.sum is some(sum) { <Working sum={sum}/> }
  </aside>
}

view Working(sum: Sum) {
  <ol class="sum" aria-label="This morning's supply">
    <li><b>{meters(sum.yesterday)}</b>" yesterday"</li>
    <li><b>"− {meters(sum.torn)}"</b>" torn"</li>
    <li><b>"+ {meters(sum.put_by)}"</b>" put by"</li>
    if sum.made_up > 0 { <li><b>"+ {meters(sum.made_up)}"</b>" made up"</li> }
    if sum.let_go > 0 { <li><b>"− {meters(sum.let_go)}"</b>" let go"</li> }
    <li><b>"= {meters(sum.today)}"</b>" today"</li>
  </ol>
}
