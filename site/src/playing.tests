// Steps that the page tests share. Most of them play the barge's first job, which is this:
//
//     A  B  C       Turn    1 2 3 4 5 6 7 8 9
//     D  E  F       Moved   0 1 1 0 0 3 0 1 0
//     G  H  J       Label   . H . J . . . . .
//                   Answer  B H F J C G A E D
import test_tabs { BrowserTab, css, open_blank_tab }

pub const barge = "/?ship=barge&job=1"
pub const coaster = "/?ship=coaster&job=3"
pub const leviathan = "/?ship=leviathan&job=1"

// Chromium is much quicker when it has no waves to draw.
pub fn open_still_tab(
  address: Str,
  browser: Str = "tab",
  has_touch_screen: Bool = false,
) -> BrowserTab {
  tab = open_blank_tab(browser: browser)
  if has_touch_screen { tab.add_touch_screen() }
  tab.set_reduced_motion(true)
  tab.visit(address)
  tab
}

// Coaster 3, with C inked as 1, and M as 3 and picked. Its tally is CLMD...HB..E, the bay before
// turn 5 is JEAG|KFB||H, and its answer is CLMDFJAHBGKE.
pub fn open_begun_coaster() -> BrowserTab {
  tab = open_still_tab(coaster)
  press_all(tab, "c 1 enter m 3")
  tab
}

pub fn box_in(drawing: Str, letter: Str) -> Text {
  css("{drawing} .box[aria-label^='Box {letter}']")
}

pub fn pick(tab: BrowserTab, letter: Str) { tab.click(box_in("#plan", letter)) }

pub fn press_number(tab: BrowserTab, number: Int) { tab.click(css("#number-{number}")) }

pub fn press_all(tab: BrowserTab, keys: Str) {
  for key in keys.words() { tab.press(key) }
}

pub fn write(tab: BrowserTab, letter: Str, number: Int) {
  pick(tab, letter)
  press_number(tab, number)
}

// The ways of giving a box a number with the tool in hand.
pub type Way = tally | digit | enter | double_click | radio

// B is the barge's first box.
pub fn make_b_number_1(tab: BrowserTab, way: Way) {
  match way {
    :tally => write(tab, "B", 1)
    :digit => press_all(tab, "b 1")
    :enter => press_all(tab, "b enter")
    :double_click => tab.double_click(box_in("#aboard", "B"))
    :radio => {
      pick(tab, "B")
      tab.click("Make B number 1")
    }
  }
}

// The letter under each turn of the tally, which is small for chalk, with a dot where there's none.
pub fn tally(tab: BrowserTab) -> Text {
  tab.texts(css("#tally .holder")).map(text => if text == "" { "." } else { text }).join("")
}

// All that's written on a box, after its letter.
pub fn marks_on(tab: BrowserTab, drawing: Str, letter: Str) -> Text {
  tab.texts(css("{drawing} .box[aria-label^='Box {letter}'] text:not(.letter)")).join(" ")
}

// What a screen reader says for each box whose notes are showing.
pub fn notes(tab: BrowserTab) -> List<Text> {
  tab.texts(css("#plan .box[aria-label*='maybe'] .letter"))
    .sorted()
    .map(letter => tab.name_of(box_in("#plan", letter)))
}

// The letters of each stack from the bottom up, with a bar between stacks.
pub fn stacks_in(tab: BrowserTab, drawing: Str, count: Int = 3) -> Text {
  var stacks = List<Text>()
  for stack in 0..count {
    stacks.push(
      tab.texts(css("{drawing} .box[transform^='translate({stack * 108} '] .letter")).join("")
    )
  }

  stacks.join("|")
}

pub fn picked(tab: BrowserTab) -> Text {
  tab.texts(css("#plan [aria-pressed=true] .letter")).join("")
}

pub fn in_hand(tab: BrowserTab) -> Text {
  tab.texts(css(".segmented [aria-pressed=true]")).join(" ")
}

pub fn notice(tab: BrowserTab) -> Text { tab.texts(css("#notice p")).join("") }

pub fn radio(tab: BrowserTab) -> Text { tab.texts(css("#report")).join("") }

// The crane needs a frame to take in a change, even with reduced motion, and this doesn't wait.
pub fn ashore(tab: BrowserTab) -> Text { tab.texts(css("#ashore")).join("") }

// The stamp and the sentence, if the certificate is showing.
pub fn certificate(tab: BrowserTab) -> List<Text> {
  tab.texts(css("#certificate .stamp, #certificate p"))
}

pub fn solve(tab: BrowserTab) {
  for (letter, number) in [("B", 1), ("F", 3), ("C", 5), ("G", 6), ("A", 7), ("E", 8), ("D", 9)] {
    write(tab, letter, number)
  }
}
