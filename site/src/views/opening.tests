import json
import test_tabs { BrowserTab, open_tab, wait }
import ../rules/cafe { Cafe }

// Opens the page with a cafe already saved, and waits for its search.
pub fn open_with(cafe: Cafe, address: Str = "/") -> BrowserTab {
  tab = open_tab(address)
  tab.store(:local, "cafe", json.encode(cafe))
  wait(1s)
  tab
}
