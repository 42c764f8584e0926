// Helpers for the tests that play tricks on the page.
import json
import test_tabs { BrowserTab, css, open_blank_tab, role, wait }
import ../keyboard { KeyClock }
import ../rules/entry { Entry }
import ../rules/shelf { Shelf }
import ../rules/trick { Trick }
import ../speaker { Note, Speaker }

// Opens the page with this as its only trick.
pub fn open_with(trick: Trick) -> BrowserTab {
  tab = open_blank_tab()
  only = Shelf { entries: [Entry { id: "only", trick }], open_id: "only" }
  tab.store(:local, "shelf", json.encode(only))
  tab.visit("/")
  tab
}

// Plays a script such as "0+right 30+x 42-x", which presses or lets go of each key on that frame.
pub fn play(tab: BrowserTab, script: Str) {
  var elapsed = 0
  for word in script.words() {
    is_press = word.has('+')
    (digits, name) = word.cut(if is_press { '+' } else { '-' })
    time = (digits.to_int() else panic("a word begins with its frame")) * 1000 / 60
    key = name else panic("a word ends with its key")
    if time > elapsed { wait(Duration.from_ms(time - elapsed)) }
    elapsed = time
    if is_press { tab.key_down(key) } else { tab.key_up(key) }
  }
}

// Taps the first of these keys, and each of the others that many milliseconds after the one before.
pub fn tap(tab: BrowserTab, keys: Str, gaps: [Int]) {
  for at, key in keys.words().list() {
    if at > 0 { wait(Duration.from_ms(gaps[at - 1])) }
    tab.press(key)
  }
}

// Plays the Ledge skip. Each argument is how many frames that input is from the middle of its
// window.
pub fn ledge_skip(tab: BrowserTab, jump: Int = 0, cut: Int = 0, dash: Int = 0, kick: Int = 0) {
  jumps = 30 + jump
  dashes = jumps + 30 + dash
  kicks = dashes + 21 + kick
  play(tab, "0+right {jumps}+x {jumps + 12 + cut}-x {dashes}+c {kicks}+x")
  play(tab, "0-x 0-c 0-right")
}

pub fn headline(tab: BrowserTab) -> Text { tab.texts(css(".headline")).join("") }

pub fn results(tab: BrowserTab) -> List<Text> { tab.texts(css("#arena .result")) }

// Reads a percentage from an element's style, such as its "left".
pub fn percent(tab: BrowserTab, selector: Str, property: Str) -> F64 {
  style = tab.attribute(css(selector), "style") else panic("{selector} has no style")
  (_, rest) = style.cut_text("{property}:")
  (digits, _) = (rest else panic("{selector} has no {property}")).cut('%')
  digits.trim().to_float() else panic("{property} isn't a percentage")
}

pub fn scores(tab: BrowserTab) -> List<Text> {
  tab.texts(css("[aria-label='The real trick'] dl > div"))
}

pub fn choose(tab: BrowserTab, trick: Str) {
  tab.click("Trick")
  tab.click(role(:option, trick))
}

pub data Silence {}

pub Silence is Speaker {
  fn play(self, _note: Note) {}
}

// A test's page is loaded at the top of an hour, and hears each key at once.
pub data TestClock {}

pub TestClock is KeyClock {
  fn time_of(self, _stamp: F64) -> F64 { F64(Clock.now().ms() % 3_600_000) }
}
