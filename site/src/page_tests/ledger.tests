// What the ledger says.
import test_tabs { becomes_true, css, wait }
import ./steps { announced, figures_in, passage_in }
import ./tabs { open_page, twin }

with test_tabs

test "the ledger has the lake's own figures, and follows them until it's paused" {
  set_time_limit(10m)
  (tab, lake) = (open_page("/?lake=1", :paused, :undrawn), twin(1).lake)
  tab.set_frame_rate(60)
  (tally, census) = (lake.prey.tally(), lake.census())
  expect tab.texts(css("header dt")) == ["In the deep", "At the surface", "Eaten", "All prey"]
  expect figures_in(tab) == [tally.deep, tally.surface, tally.eaten, 600_000]
  expect tab.texts(css(".census")).map(text => text.replace(",", ""))
    == ["{census.spinning} spinning · {census.picking} picking · {census.flying} flying"]

  bar = tab.bounding_box(css(".bar")).width
  for (part, count) in [(".bar .deep", tally.deep), (".bar .surface", tally.surface)] {
    expect (tab.bounding_box(css(part)).width - bar * F64(count) / 600_000.0).abs() < 0.2
  }

  tab.click("Play")
  wait(1s)
  tab.click("Pause")
  wait(300ms)
  later = figures_in(tab)
  expect later[1] != tally.surface and later[..3].sum() == 600_000
  wait(1s)
  expect figures_in(tab) == later
}

test "the ledger counts takeoffs through dusk, and a screen reader is then told the count once" {
  set_time_limit(10m)
  tab = open_page("/?lake=7&at=125", :paused, :undrawn)
  var lake = twin(7, opens_at: 125).lake
  so_far = lake.flock.birds.count(bird => bird.mind.activity is :leaving | :gone)
  expect so_far > 0 and passage_in(tab) == "Flying south · {so_far} so far"
  for _ in 0..20 * 30 { lake.step() }
  count = "{lake.flock.birds.count(bird => bird.mind.activity is :leaving | :gone)} flew south"

  tab.click("Play")
  always(() => announced(tab) == "", () => wait(4.5s))
  expect becomes_true(1.5s, () => passage_in(tab) == "{count} · dawn in 1:30")
  always(() => announced(tab) == count, () => wait(3.2s))
  expect passage_in(tab) == "{count} · dawn in 1:27"
}
