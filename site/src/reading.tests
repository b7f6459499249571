// Steps and questions that the page's tests share.
import test_tabs { BrowserTab }

pub fn write(tab: BrowserTab, answer: Str) {
  tab.type("Answer", answer)
  tab.click("Write it")
}
