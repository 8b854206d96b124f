import test_tabs { css, open_tab, wait }
import ./helpers/playing { begun, finished_twirling }

with test_tabs

const key = "dress-for-every-seat.records"

test "the best result survives a worse one, and a reload" {
  set_time_limit(120s)
  tab = finished_twirling()
  tab.click("Encore")
  wait(37s)
  tab.click("All shows")
  tab.reload()
  expect tab.texts(css(".venues small"))
    == ["★ 10 of 20", "6 critics", "7 critics", "9 critics", "12 critics"]
}

test "a better result replaces the record, and leaves other shows' alone" {
  set_time_limit(120s)
  tab = begun()
  tab.store(:local, key, `{"best_stars":{"fitting":9,"garden":21}}`)
  tab.set_frame_rate(5)
  tab.key_down("space")
  wait(37s)
  tab.click("All shows")
  expect tab.texts(css(".venues small"))
    == ["★ 10 of 20", "6 critics", "★ 21 of 35", "9 critics", "12 critics"]
}

test "three tabs that play at the same time keep the best of each show" {
  set_time_limit(5m)
  tabs = [begun(), begun(), begun(title: "The Winter Garden")]
  for tab in tabs { tab.set_frame_rate(5) }

  // All three end together, and the first does better than the second.
  tabs[0].key_down("space")
  wait(37s)
  for tab in tabs {
    tab.click("All shows")
    expect tab.texts(css(".venues small"))
      == ["★ 10 of 20", "6 critics", "★ 2 of 35", "9 critics", "12 critics"]
  }
}

test "a show that's left early sets no record" {
  set_time_limit(120s)
  tab = begun()
  tab.key_down("space")
  wait(11s)
  tab.click("Pause")
  tab.click("Leave the show")
  expect tab.texts(css(".venues small"))[0] == "4 critics"
}

test "records that can't be read are ignored" {
  tab = open_tab("/")
  tab.store(:local, key, `{"best_stars":{"garden":21}}`)
  expect tab.texts(css(".best")) == ["★ 21 of 35"]
  tab.store(:local, key, "not json")
  tab.reload()
  expect tab.count(css(".best")) == 0 and tab.is_visible("Begin the show")
}

test "the sketches are shown even if the record can't be saved" {
  set_time_limit(120s)
  tab = begun()
  tab.set_frame_rate(5)
  tab.set_storage_full(true)
  wait(37s)
  expect tab.count(css("figure")) == 4
}
