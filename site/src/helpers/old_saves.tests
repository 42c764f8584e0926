// What earlier versions of the page saved. It's all spelled out as text, and uses none of the
// page's types, so that a change to those or to their encoding can't change it too.
import test_tabs { BrowserTab }

// Puts the values in turn where the text has a `?`.
fn filled(text: Str, values: List<Text>) -> Text {
  var whole = ""
  for at, piece in text.split('?').list() {
    if at > 0 { whole.add(values[at - 1]) }
    whole.add(piece)
  }

  whole
}

fn link(reference: Int, earliest: Int, latest: Int) -> Text {
  filled(`{"reference":?,"window":{"earliest":?,"latest":?}}`, [
    "{reference}",
    "{earliest}",
    "{latest}",
  ])
}

fn timed(reference: Int, earliest: Int, latest: Int) -> Text {
  filled(`{"timed":?}`, [link(reference, earliest, latest)])
}

const step_a = `{"label":"A","key":{"code":"KeyA","name":"A"},"edge":"press"}`
const step_b = `{"label":"B","key":{"code":"KeyB","name":"B"},"edge":"press","link":?}`
const step_c = `{"label":"C","key":{"code":"KeyC","name":"C"},"edge":"press","link":?}`

// A trick and its drill, from before inputs had ids.
pub const old_trick =
  filled(`{"name":"Old","rate":60.00,"steps":[?,?]}`, [step_a, filled(step_b, [link(0, 10, 12)])])

pub const old_shelf = filled(
  `{"open_id":"old","entries":[{"id":"old","trick":?,"drilling":{"drill":?,"began":"?"}}]}`,
  [
    old_trick,
    `{"step":1,"widest":2,"stage":{"alone":1},"hits":2,"misses":0}`,
    "2027-01-01T00:00:00Z",
  ],
)

// A landed Ledge skip, from before attempts said which inputs they were for.
pub const attempt_with_no_lineup = filled(
  `{"trick_id":"ledge-skip","at":"2027-01-01T00:00:00Z","attempt":{"plan":`
    + `{"rate":60.00,"roles":["untimed",?,?,?,?]},"times":[0,500000,700000,1000000,1350000]}}`,
  [timed(0, 26, 34), timed(1, 9, 15), timed(1, 29, 31), timed(3, 19, 23)],
)

// The rest is from before drills had results. Its trick is `abc`.
const abc_trick = filled(`{"name":"Test","rate":60.00,"steps":[?,?,?]}`, [
  step_a,
  filled(step_b, [link(0, 20, 24)]),
  filled(step_c, [link(1, 10, 12)]),
])

const abc_attempt = `{"trick_id":"only","at":"?",`
  + `"attempt":{"plan":{"rate":60.00,"roles":[?]},"times":[?]},`
  + `"lineup":[{"id":0,"edge":"press"},{"id":1,"edge":"press"},{"id":2,"edge":"press"}]}`

const abc_shelf = `{"entries":[{"id":"only","trick":?,"drilling":{"drill":`
  + `{"step":2,"widest":2,"stage":"?","hits":0,"misses":0},"began":"?"}}],"open_id":"only"}`

fn moment(year: Str, second: Int) -> Text {
  "{year}-02-01T10:{(second / 60).zero_pad(2)}:{(second % 60).zero_pad(2)}.000Z"
}

// Stores 30 attempts with a late C, and then a drill of C, which is at "whole" or "passed".
pub fn store_old_drill(tab: BrowserTab, stage: Str, year: Str) {
  whole = filled(`"untimed",?,?`, [timed(0, 20, 24), timed(1, 10, 12)])
  for order in 0..if stage == "passed" { 42 } else { 39 } {
    slack = 2 - (order - 30) / 3
    (roles, times) = if order < 30 {
      (whole, "0,366667,600000")
    } else if order < 39 {
      (filled(`"left_out","untimed",?`, [timed(1, 10 - slack, 12 + slack)]), "null,0,183333")
    } else {
      (whole, "0,366667,550000")
    }

    attempt = filled(abc_attempt, [moment(year, 2 * order), roles, times])
    tab.store_file("attempts/{order}", attempt.bytes)
  }

  tab.store(:local, "shelf", filled(abc_shelf, [abc_trick, stage, moment(year, 59)]))
}
