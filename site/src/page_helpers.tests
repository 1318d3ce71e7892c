// Helpers that the page's tests share.
import json
import test_tabs { BrowserTab, css, open_blank_tab, role, wait }
import ./rules/evidence { Judgement }
import ./rules/grading { Fruit }
import ./rules/packhouse { Packhouse }

const storage_key = "packhouse"

// Opens the page for someone who has already made these choices. The rollers are off, since
// painting every frame would only slow the tests.
pub fn open_after(history: [Judgement]) -> BrowserTab { open_on(house_after(history)) }

pub fn house_after(history: [Judgement]) -> Packhouse {
  var house = Packhouse()
  for judgement in history {
    fruit = Fruit { ..judgement.fruit, seed: house.current().next_seed }
    house.record(1, Judgement { ..judgement, fruit }, fruit.seed + 1)
  }

  house
}

pub fn open_on(house: Packhouse, zone: Str = "UTC") -> BrowserTab {
  open_on_text(json.encode(house), zone: zone)
}

// The text may be damaged, or what an older release wrote.
pub fn open_on_text(stored: Str, zone: Str = "UTC") -> BrowserTab {
  tab = open_blank_tab()
  tab.set_time_zone(zone)
  tab.set_reduced_motion(true)
  tab.visit("/")
  tab.store(:local, storage_key, stored)
  tab.reload()
  tab
}

// The page hears of it as another tab's save.
pub fn save_elsewhere(tab: BrowserTab, house: Packhouse) {
  tab.store(:local, storage_key, json.encode(house))
}

pub fn saved_text(tab: BrowserTab) -> Text {
  tab.stored(:local, storage_key) else panic("nothing is saved")
}

pub fn saved(tab: BrowserTab) -> Packhouse { json.decode<Packhouse>(saved_text(tab)) }

pub fn on_belt(tab: BrowserTab) -> Fruit { saved(tab).current().on_belt(saved(tab).limits) }

// Looks at the orange for a second, and puts it in a bin.
pub fn put_in(tab: BrowserTab, bin: Str) {
  wait(1s)
  tab.click(css(".bin", showing: bin))
}

// These two return the tab, so that a test can open one and go there in a line.
pub fn changing_limits(tab: BrowserTab) -> ignorable BrowserTab {
  tab.click(role(:tab, "Limits"))
  tab.click("Change the limits")
  tab
}

pub fn on_report(tab: BrowserTab) -> ignorable BrowserTab {
  tab.click(role(:tab, "Report"))
  tab
}

// The supervisor puts each value in its field, and saves them.
pub fn set_settings(tab: BrowserTab, fields: [(Str, Str)]) {
  changing_limits(tab)
  for (field, value) in fields { tab.type(field, value) }

  tab.click("Save the limits")
}

// The slider is named as in "Scars, export".
pub fn set_limit(tab: BrowserTab, slider: Str, percent: Int) {
  set_settings(tab, [("{slider} limit in percent", "{percent}")])
}

// The colors on a grid of points over the orange on the belt.
pub fn belt_colors(tab: BrowserTab) -> List<test_tabs.TestColor> {
  step = tab.bounding_box(css(".stage canvas")).width / 8.0
  List.filled_by(
    9,
    i => tab.color_at(css(".stage canvas"), step * F64(3 + i % 3), step * F64(3 + i / 3)),
  )
}

// Whether all of an element is between the top and the bottom of a window that's this high.
pub fn is_in_sight(tab: BrowserTab, target: Str, height: Int) -> Bool {
  box = tab.bounding_box(target)
  box.y >= 0.0 and box.y + box.height <= F64(height)
}

// Scrolls the page down by this many pixels, or up if it's negative.
pub fn scroll(tab: BrowserTab, pixels: Int) {
  tab.scroll_by(css(".page"), 0.0, F64(pixels))
  wait(1s)
}
