import test_tabs { css, open_tab, wait }

with test_tabs

test "a first visit shows the sample's best buy" {
  tab = open_tab("/")
  wait(1s)
  expect tab.texts(css("[aria-pressed=true] .part")) == ["Bagyo 60", "Lakas 450 W"]
  expect tab.texts(css("[aria-pressed=true] .gain")) == ["+5 seats"]
}

test "an unknown address leads back to the upgrades" {
  tab = open_tab("/nowhere")
  tab.click("See the upgrades")
  expect tab.address() == "/"
}
