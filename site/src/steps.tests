// Steps and questions that the page tests share.
import test_tabs { BrowserTab, css, open_tab, wait }

import ./rules/examples { short_outage }

pub fn open_log(text: Str = short_outage) -> BrowserTab {
  tab = open_tab("/")
  paste_log(tab, text)
  tab
}

pub fn paste_log(tab: BrowserTab, text: Str) {
  tab.paste("Log text", text)
  wait(100ms)
}

pub fn visible_text(tab: BrowserTab) -> List<Text> { tab.texts(css(".line .text")) }
