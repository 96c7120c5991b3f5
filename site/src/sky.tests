import test_tabs { BrowserTab, css, wait }
import ./helpers { NoSpeakers, open_studio }
import ./speakers { Speakers }

with test_tabs, Speakers = NoSpeakers {}

fn lightning(tab: BrowserTab) -> Text { tab.attribute(css(".lightning"), "style") else "" }

test "lightning comes with a crash, and rain only with the storm" {
  tab = open_studio(frames_a_second: 4)
  expect lightning(tab) == "opacity: 0;"
  tab.click("Thunder")
  wait(1s)
  expect lightning(tab) == "opacity: 1;" and tab.count(css(".rain")) == 0
  tab.click("The whole storm")
  wait(500ms)
  expect tab.count(css(".rain")) == 1
}
