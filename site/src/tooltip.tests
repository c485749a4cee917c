// The tooltips, and above all a character's while the steps go by under it.
import test_tabs { BrowserTab, css, open_tab, role, wait }
import ./rules/ledger { Fate }
import ./rules/link
import ./screen { cursor, open_drill, read_back, run }

with test_tabs

fn tile(number: Int) -> Text { css(".characters li:nth-child({number}) b") }

fn tooltip(tab: BrowserTab) -> List<Text> { tab.texts(role(:tooltip)) }

test "a tooltip doesn't say that a character is intact once it has turned wrong" {
  tab = open_tab("/")
  open_drill(tab, "Spread the rot")
  tab.click("Show me")
  tab.hover(tile(1))
  wait(400ms)
  expect tooltip(tab) == ["Intact, on Disk 1 in Stripe 1"]
  wait(1m)
  expect read_back(tab).starts_with("R")
  expect tooltip(tab).all(words => words == "Silently wrong, on Disk 1 in Stripe 1")
}

test "a tooltip doesn't say that a character is missing once it's rebuilt" {
  tab = open_tab("/")
  tab.click("Fail Disk 1")
  tab.click("Rebuild")
  tab.hover(tile(1))
  wait(1s)
  expect tooltip(tab) == ["Missing, on Disk 1 in Stripe 1"]
  wait(1m)
  expect tooltip(tab).all(words => words == "Rebuilt, on Disk 1 in Stripe 1")
  tab.hover(css("h1"))
  tab.hover(tile(1))
  wait(1s)
  expect tooltip(tab) == ["Rebuilt, on Disk 1 in Stripe 1"]
}

// The second character of "cat" meets every fate, and is then cut off by a text of one letter.
const every_fate = "parity_3-0-0.write.636174-99.backup-99.flip.0.1.0-0.flip.0.1.0-0.fail.0"
  + "-0.rebuild-99.fail.0-0.fail.1-0.rebuild-99.restore-99.write.63"

test "whenever a character's fate changes, its tooltip gives the new one or closes" {
  set_time_limit(120s)
  experiment = link.decode(every_fate) else panic("the link is valid")
  fates = experiment.moments.map(moment => moment.lab.characters().get(1)?.fate)
  expect Fate.all.all(fate => fates.has(fate))

  tab = open_tab("/?replay={every_fate}")
  is_by_keyboard = each(false, true)
  for step in 1..fates.size {
    before = fates[step - 1] else continue
    if fates[step] == before { continue }

    tab.type("Step", "{step - 1}")
    tab.click("Play")
    if is_by_keyboard { tab.press_in(tile(1), "tab") } else { tab.hover(tile(2)) }
    wait(350ms)
    expect tooltip(tab) == ["{before.label}, on Disk 1 in Stripe 1"]

    while cursor(tab) < step { wait(150ms) }
    now_true = fates[step].map(after => "{after.label}, on Disk 1 in Stripe 1")
    expect tooltip(tab).all(words => words == now_true)
    if is_by_keyboard and fates[step] is not none { expect tab.is_focused(tile(2)) }
    tab.click("Pause")
  }
}

test "a tooltip that's still true stays open while other fates change" {
  tab = open_tab("/")
  tab.click("Replay")
  tab.hover("Skip ahead")
  wait(10s)
  expect read_back(tab).starts_with("Payrol") and tooltip(tab) == ["Skip ahead"]
}

test "the keyboard can find out a character's fate, and where it's kept" {
  tab = open_tab("/")
  tab.click("Fail Disk 2")
  tab.focus("Speed")
  for _ in 0..3 { tab.press("tab") }
  wait(1s)
  expect tooltip(tab) == ["Missing, on Disk 2 in Stripe 1"]
}

test "whatever has a tooltip can take the focus" {
  tab = open_tab("/")
  tab.click("Fail Disk 1")
  tab.click("Fail Disk 2")
  run(tab, "Rebuild")
  expect tab.count(css("[data-tip]")) > 24 and tab.count(css("table")) == 1
  expect tab.texts(css(`[data-tip]:not(button):not([tabindex="0"])`)) == []
}
