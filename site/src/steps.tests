// Steps that the page tests share.
import test_tabs { BrowserTab, css, open_tab }

// Linden Court has no luck in it, so its figures can be worked out by hand. It has 10 floors and 13
// weeks. Each crew takes three days a floor, from days 0, 7, 11, 17, 25 and 29. The plasterers are
// away for days 33 to 37, one day into floor 8.
pub fn open_linden_court() -> BrowserTab {
  tab = open_tab("/")
  tab.click("Linden Court")
  tab
}

pub fn open_records(text: Str) -> BrowserTab {
  tab = open_tab("/?site=mine")
  submit_records(tab, text)
  tab
}

pub fn submit_records(tab: BrowserTab, text: Str) {
  if not tab.is_visible("Open records") { tab.click("Edit records") }
  tab.type("Records", "")
  tab.paste("Records", text)
  tab.click("Open records")
}

// Puts a file called site.csv on the device, and chooses it or drops it on the form.
pub fn offer_file(tab: BrowserTab, text: Str, is_dropped: Bool = false) {
  tab.add_file("site.csv", "text/csv", text.bytes)
  if is_dropped {
    tab.drop_files(css(".drop-zone"), ["site.csv"])
  } else {
    choose_file(tab, "site.csv")
  }
}

// Chooses a file that's already on the device.
pub fn choose_file(tab: BrowserTab, name: Str) { tab.type(css("input[type=file]"), name) }

// The brushed floors and weeks, as the sliders name them.
pub fn brushed(tab: BrowserTab) -> Text {
  tab.texts(css(".span-slider b")).join(", ").lower_ascii()
}

// The days of work, of drying, left unfinished, with the next crew elsewhere, and closed if any
// are.
pub fn cause_counts(tab: BrowserTab) -> List<Text> { tab.texts(css(".cause b")) }

// The widths of the parts of a bar that show, where the whole bar stands for `full` days.
pub fn bar_parts(tab: BrowserTab, bar: Str, full: Int) -> Text {
  day_width = tab.bounding_box(css(bar)).width / F64(full)
  days = tab.bounding_boxes(css("{bar} > span")).map(part => (part.width / day_width).to_fixed(0))
  days.filter(count => count != "0").join(" ")
}

// Presses "Save records", and gives the text of the file.
pub fn saved_text(tab: BrowserTab) -> Text {
  tab.click("Save records")
  (tab.downloads().last() else panic("nothing was downloaded")).text()
}
