import test_tabs { BrowserTab, css, open_blank_tab, role }
import ./filters { RealFilter }
import ./scales { Setting }
import ./scenes { Scene }
import ./stops

// The name of every slider on the page.
pub const sliders: List<Text> = [
  "Shutter", "Aperture", "ISO", "Dark filter, in stops", "Change of light, in stops", "Distance",
  "Speed", "Focal length",
]

pub fn open_phone(width: Int = 360, height: Int = 740) -> BrowserTab {
  tab = open_blank_tab()
  tab.add_touch_screen()
  tab.resize(width, height)
  tab.visit("/")
  tab
}

// A test runs in a simulated browser unless it asks for layout, which only a real one has.
pub fn move_to_real_browser(tab: BrowserTab) { _ = tab.bounding_box("ISO") }

pub fn show(tab: BrowserTab, scene: Scene) { tab.click(role(:tab, scene.title)) }

pub fn turn(tab: BrowserTab, setting: Setting, label: Str) {
  tab.type(setting.title, "{setting.mark(label)}")
}

pub fn set_filter(tab: BrowserTab, thirds: Int) { tab.type("Dark filter, in stops", "{thirds}") }

// Clicks each one's box, which unticks one that's in the bag already.
pub fn tick(tab: BrowserTab, filters: [RealFilter]) {
  for filter in filters { tab.click("{filter.title} ({stops.number(filter.thirds)})") }
}

pub fn ticked(tab: BrowserTab) -> Text { text_of(tab, ".bag label:has(:checked)") }

pub fn press_filters(tab: BrowserTab, filters: [RealFilter]) {
  for filter in filters { tab.click(filter.title) }
}

// The filters whose buttons are on.
pub fn fitted(tab: BrowserTab) -> Text { text_of(tab, "#filter [aria-pressed=true]") }

// The light's slider has "As metered" at its middle, which is 24.
pub fn set_light(tab: BrowserTab, thirds: Int) {
  tab.type("Change of light, in stops", "{24 + thirds}")
}

// The shutter, the aperture and the ISO, as their dials show them.
pub fn readings(tab: BrowserTab) -> List<Text> {
  tab.texts(css("#shutter .reading, #aperture .reading, #iso .reading"))
}

// The three settings and the verdict, as the meter shows them.
pub fn exposure(tab: BrowserTab) -> Text { text_of(tab, ".summary, .verdict") }

// Whether the shutter, the aperture and the ISO are each free, held or locked.
pub fn roles(tab: BrowserTab) -> Text { text_of(tab, ".role") }

pub fn chosen_kit(tab: BrowserTab) -> Text { text_of(tab, ".kits [aria-pressed=true]") }

pub fn text_of(tab: BrowserTab, selector: Str) -> Text { tab.texts(css(selector)).join(" | ") }

pub fn attribute_of(tab: BrowserTab, selector: Str, name: Str) -> Text {
  tab.attribute(css(selector), name) else panic("the attribute is missing")
}

pub fn number_of(tab: BrowserTab, selector: Str, name: Str) -> F64 {
  attribute_of(tab, selector, name).replace("%", "").to_float() else panic("that isn't a number")
}

// An element's own styles. They're sorted, since their order depends on which changed last.
pub fn style_of(tab: BrowserTab, selector: Str) -> Text {
  rules = attribute_of(tab, selector, "style").split(';').list().map(rule => "{rule.trim()};")
  rules.filter(rule => rule != ";").sorted().join(" ")
}

const save_key = "notebook"

pub fn read_save(tab: BrowserTab) -> Text? { tab.stored(:local, save_key) }

// The page takes this for another tab's save. If it isn't heard, the tab has slept through it.
pub fn write_save(tab: BrowserTab, save: Str?, is_heard: Bool = true) {
  tab.store(:local, save_key, save, is_heard: is_heard)
}

// What's saved now, with a piece of its text replaced.
pub fn altered_save(tab: BrowserTab, piece: Str, replacement: Str) -> Text {
  save = read_save(tab) else panic("nothing was saved")
  if not save.contains(piece) { panic("that piece isn't in the save") }
  save.replace(piece, replacement)
}
