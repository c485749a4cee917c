// A character's tooltip, while the steps go by under it.
import test_tabs { BrowserTab, css, open_tab, role, wait }
import ./screen { read_back }

with test_tabs

fn tile(number: Int) -> Text { css(".characters li:nth-child({number}) b") }

fn tooltip(tab: BrowserTab) -> List<Text> { tab.texts(role(:tooltip)) }

test "a tooltip doesn't say that a character is intact once it has turned wrong" {
  tab = open_tab("/")
  tab.click(css("[role=tab]", showing: "Spread the rot"))
  tab.click("Show me")
  tab.hover(tile(1))
  wait(400ms)
  expect tooltip(tab) == ["Intact, on Disk 1 in Stripe 1"]
  wait(1m)
  expect read_back(tab).starts_with("R")
  expect tooltip(tab).all(words => words == "Silently wrong, on Disk 1 in Stripe 1")
}

test "a tooltip doesn't say that a character is missing once it's rebuilt" {
  tab = open_tab("/")
  tab.click("Fail Disk 1")
  tab.click("Rebuild")
  tab.hover(tile(1))
  wait(1s)
  expect tooltip(tab) == ["Missing, on Disk 1 in Stripe 1"]
  wait(1m)
  expect tooltip(tab).all(words => words == "Rebuilt, on Disk 1 in Stripe 1")
  tab.hover(css("h1"))
  tab.hover(tile(1))
  wait(1s)
  expect tooltip(tab) == ["Rebuilt, on Disk 1 in Stripe 1"]
}
