// Ways to open the page and read its figures. These tabs draw no picture, but the world still runs.
import test_tabs { BrowserTab, css, open_blank_tab, wait }

pub fn open_paused(has_gpu: Bool = false) -> BrowserTab {
  tab = open_blank_tab()
  if has_gpu {
    tab.add_gpu()
    tab.set_gpu_drawing(false)
  }

  tab.set_reduced_motion(true)
  tab.visit("/")
  wait(50ms)
  tab
}

pub fn figure(tab: BrowserTab, selector: Str) -> Int {
  tab.texts(css("{selector} b"))[0].to_int() else panic("it isn't a number")
}
