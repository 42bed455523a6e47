// What a player does and sees, for the page tests.
import test_tabs { BrowserTab, css }

pub fn press_tie(tab: BrowserTab, letter: Str) {
  tab.press_in(css(".tie[aria-label^='Tie point {letter}']"), "enter")
}

// What's at each tie point, such as "free" or "Rose at 30°".
pub fn ties(tab: BrowserTab) -> List<Text> {
  List.filled_by(tab.count(css(".tie")), i => {
    label = tab.attribute(css(".tie:nth-of-type({i + 1})"), "aria-label") else ""
    Text(label.cut_text(": ").1 else "")
  })
}
