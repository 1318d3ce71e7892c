// What the page tests share.
import json
import test_tabs { BrowserTab, css, open_blank_tab, role, wait }
import ./rules/evidence { Judgement }
import ./rules/grading { Fruit }
import ./rules/packhouse { Packhouse }

// Opens the page for someone who has already made these choices. The rollers are off, since
// painting every frame would only slow the tests.
pub fn open_after(history: [Judgement]) -> BrowserTab { open_on(house_after(history)) }

pub fn house_after(history: [Judgement]) -> Packhouse {
  var house = Packhouse()
  for judgement in history {
    fruit = Fruit { ..judgement.fruit, seed: house.current().next_seed }
    house.record(1, Judgement { ..judgement, fruit }, fruit.seed + 1)
  }

  house
}

pub fn open_on(house: Packhouse, zone: Str = "UTC") -> BrowserTab {
  tab = open_blank_tab()
  tab.set_time_zone(zone)
  tab.set_reduced_motion(true)
  tab.visit("/")
  tab.store(:local, "packhouse", json.encode(house))
  tab.reload()
  tab
}

pub fn open_report(history: [Judgement]) -> BrowserTab {
  tab = open_after(history)
  tab.click("Report")
  tab
}

pub fn saved(tab: BrowserTab) -> Packhouse {
  json.decode<Packhouse>(tab.stored(:local, "packhouse") else panic("nothing is saved"))
}

pub fn on_belt(tab: BrowserTab) -> Fruit { saved(tab).current().on_belt(saved(tab).limits) }

// Looks at the orange for a second, and puts it in a bin.
pub fn put_in(tab: BrowserTab, bin: Str) {
  wait(1s)
  tab.click(css(".bin", showing: bin))
}

// The supervisor moves one slider, which is named as in "Scars, export", and saves the limits.
pub fn set_limit(tab: BrowserTab, slider: Str, percent: Int) {
  tab.click(role(:tab, "Limits"))
  tab.click("Change the limits")
  tab.type("{slider} limit in percent", "{percent}")
  tab.click("Save the limits")
}

// The colors on a grid of points over the orange on the belt.
pub fn belt_colors(tab: BrowserTab) -> List<test_tabs.TestColor> {
  step = tab.bounding_box(css(".stage canvas")).width / 8.0
  List.filled_by(
    9,
    i => tab.color_at(css(".stage canvas"), step * F64(3 + i % 3), step * F64(3 + i / 3)),
  )
}

// Whether all of an element is between the top and the bottom of a window that's this high.
pub fn is_in_sight(tab: BrowserTab, target: Str, height: Int) -> Bool {
  box = tab.bounding_box(target)
  box.y >= 0.0 and box.y + box.height <= F64(height)
}

// Scrolls the page down by this many pixels, or up if it's negative.
pub fn scroll(tab: BrowserTab, pixels: Int) {
  tab.scroll_by(css(".page"), 0.0, F64(pixels))
  wait(1s)
}
