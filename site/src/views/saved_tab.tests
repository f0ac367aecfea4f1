import json
import test_tabs { BrowserTab, open_tab }
import ../rules/merge { Merge }

// Opens the page as it would be if this merge had been saved there.
pub fn open_on(merge: Merge) -> BrowserTab {
  tab = open_tab("/")
  tab.store(:local, "merge", json.encode(merge))
  tab.reload()
  tab
}
