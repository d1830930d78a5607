// The browser's storage, for page tests to fill and to read.
import json { Json }
import test_tabs { BrowserTab, open_tab }
import ../rules/diary { Diary }

const slot = "site-generator"

// The fields of Sites, which only sites.stet can fill in.
data Stored { sample: Diary, own: Diary?, shows_own: Bool }
Stored is Json

pub fn saved(tab: BrowserTab) -> Text? { tab.stored(:local, slot) }

// A tab that's asleep doesn't hear of what's saved, and finds out only as it saves.
pub fn store(tab: BrowserTab, text: Str?, is_heard: Bool = true) {
  tab.store(:local, slot, text, is_heard: is_heard)
}

pub fn open_stored(text: Str, address: Str = "/") -> BrowserTab {
  tab = open_tab(address)
  store(tab, text)
  tab.reload()
  tab
}

// The sample's clock stands still, and the foreman's own site follows the test's.
pub fn open_site(site: Diary, is_own: Bool = false, address: Str = "/") -> BrowserTab {
  own: Diary? = if is_own { site } else { none }
  open_stored(json.encode(Stored { sample: site, own, shows_own: is_own }), address: address)
}
