// Ways to open the page and read its figures. These tabs have no GPU, but the world runs without one.
import test_tabs { BrowserTab, css, open_blank_tab, wait }

pub fn open_paused() -> BrowserTab {
  tab = open_blank_tab()
  tab.set_reduced_motion(true)
  tab.visit("/")
  wait(50ms)
  tab
}

pub fn figure(tab: BrowserTab, selector: Str) -> Int {
  tab.texts(css("{selector} b"))[0].to_int() else panic("it isn't a number")
}
