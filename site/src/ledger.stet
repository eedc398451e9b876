// The corner of the page that says where all of the prey is, and what the birds are doing.
import ./lake { Census }
import ./prey { Tally }

fn percent(count: Int) -> F64 { F64(count) * 100.0 / F64(prey.total) }

pub view Ledger(tally: Tally, census: Census) {
  <header class="glass ledger">
    <h1>"Spinning for Supper"</h1>
    <div class="bar" aria-hidden="true">
      <span class="deep" style.width="{percent(tally.deep)}%"></span>
      <span class="surface" style.width="{percent(tally.surface)}%"></span>
    </div>
    <dl>
      <div><dt>"In the deep"</dt><dd>{tally.deep.with_commas()}</dd></div>
      <div><dt>"At the surface"</dt><dd>{tally.surface.with_commas()}</dd></div>
      <div><dt>"Eaten"</dt><dd>{tally.eaten.with_commas()}</dd></div>
      <div>
        <dt>"All prey"</dt><dd>{(tally.deep + tally.surface + tally.eaten).with_commas()}</dd>
      </div>
    </dl>
    <p class="census">
      "{census.spinning.with_commas()} spinning · {census.picking.with_commas()} picking · "
      "{census.flying.with_commas()} flying"
    </p>
  </header>
}
