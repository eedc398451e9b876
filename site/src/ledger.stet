// The corner of the page that says where all of the prey is, and what the birds are doing.
import ./lake { Census, Passage }
import ./prey { Tally }

fn percent(count: Int) -> F64 { F64(count) * 100.0 / F64(prey.total) }

fn minutes_and_seconds(seconds: Int) -> Text { "{seconds / 60}:{(seconds % 60).zero_pad(2)}" }

fn flew_south(count: Int) -> Text { "{count.with_commas()} flew south" }

fn words_for(passage: Passage) -> Text {
  match passage {
    :before_dusk(seconds, ready) =>
      "Dusk in {minutes_and_seconds(seconds)} · {ready.with_commas()} ready"
    :during_dusk(takeoffs) => "Flying south · {takeoffs.with_commas()} so far"
    :after_dusk(seconds, takeoffs) =>
      "{flew_south(takeoffs)} · dawn in {minutes_and_seconds(seconds)}"
  }
}

pub view Ledger(tally: Tally, census: Census, passage: Passage) {
  <header class="glass ledger">
    <h1>"Spinning for Supper"</h1>
    <div class="bar" aria-hidden="true">
      <span class="deep" style.width="{percent(tally.deep)}%"></span>
      <span class="surface" style.width="{percent(tally.surface)}%"></span>
    </div>
    <dl>
      <div><dt>"In the deep"</dt><dd>{tally.deep.with_commas()}</dd></div>
      <div><dt>"At the surface"</dt><dd>{tally.surface.with_commas()}</dd></div>
      <div><dt>"Eaten"</dt><dd>{tally.eaten.with_commas()}</dd></div>
      <div>
        <dt>"All prey"</dt><dd>{(tally.deep + tally.surface + tally.eaten).with_commas()}</dd>
      </div>
    </dl>
    <p class="census">
      "{census.spinning.with_commas()} spinning · {census.picking.with_commas()} picking · "
      "{census.flying.with_commas()} flying"
    </p>
    <p class="passage">{words_for(passage)}</p>
  </header>

  // This leaves out the countdown, so that it's said once. It's outside the header, which a small
  // window may hide.
  <p class="sr-only" aria-live="polite">
    if passage is :after_dusk(_, takeoffs) { {flew_south(takeoffs)} }
  </p>
}
