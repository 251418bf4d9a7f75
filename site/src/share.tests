import test_tabs { BrowserTab, becomes_true, css, open_tab, wait }
import ./measures { check_in_view, phones }
import ./player { key_in, lose_first_tuesday, open_quick_tab, practice_first_tuesday, waiting }

with test_tabs

const site = "https://page.test"
const link_field = ".share textarea"

fn week_shown(tab: BrowserTab) -> Text { tab.texts(css(".week-number")).join("") }

fn open_as_friend(sender: BrowserTab) -> BrowserTab {
  copied = sender.copied() else panic("nothing was copied")
  open_tab(copied.strip_prefix(site) else panic("it's for another site"), browser: "friend")
}

test "the pause screen copies the first week's link, by pointer, keys or finger" {
  tab = open_tab("/")
  tab.press("p")
  expect week_shown(tab) == "Week 2096" and not tab.is_visible("Link copied")
  match each("click", "tap", "enter", "space") {
    "click" => tab.click("Copy link")
    "tap" => tab.tap("Copy link")
    key => {
      for _ in 0..2 { tab.press("shift+tab") }
      tab.press(key)
    }
  }

  expect tab.copied() == "{site}/?week=2096" and tab.is_visible("Link copied")
  expect tab.is_visible("Harbor rules") and tab.count(css(link_field)) == 0
  expect waiting(open_as_friend(tab)) == ["24", "18", "20"]
}

test "a link has nothing of the address that it came by, or of how the week went" {
  tab = open_quick_tab(address: "/?from=chat&week=007#top")
  tab.press("p")
  tab.click("Copy link")
  expect week_shown(tab) == "Week 7" and tab.copied() == "{site}/?week=7"
  tab.click("Back to the lake")
  key_in(tab, 0, 7)
  practice_first_tuesday(tab)
  tab.set_clipboard("")
  tab.press("p")
  tab.click("Copy link")
  expect tab.copied() == "{site}/?week=7"
}

test "a linked week sets a best, its results give its link, and a new week has its own" {
  set_time_limit(2m)
  tab = open_quick_tab(address: "/?week=1742")
  lose_first_tuesday(tab)
  expect week_shown(tab) == "Week 1742" and tab.is_visible("That's your best yet.")
  tab.click("Copy link")
  expect tab.stored(:local, "best") == "24" and tab.copied() == "{site}/?week=1742"
  tab.click("Sail a new week")
  tuesday = tab.texts(css(".size, .coach b"))
  tab.press("p")
  tab.click("Copy link")
  friend = open_as_friend(tab)
  expect tuesday.size == 6 and friend.texts(css(".size, .coach b")) == tuesday
  friend.press("p")
  expect week_shown(friend) == week_shown(tab) and week_shown(tab) is not "Week 1742" | "Week 2096"
}

data RefusingCopier {}

RefusingCopier is Copier {
  fn write(self, _text: Str) -> Copier.write { :refused }
}

test "if the browser refuses to copy, the link is shown" with Copier = RefusingCopier {} {
  tab = open_tab("/")
  if each(false, true) { lose_first_tuesday(tab) } else { tab.press("p") }
  tab.click("Copy link")
  expect tab.value(css(link_field)) == "{site}/?week=2096" and tab.is_focused(css(link_field))
  expect not tab.is_visible("Link copied")
}

// The longest number, paused or in its results, with all the buttons that either can have.
fn open_on_phone(width: Int, height: Int, is_over: Bool) -> BrowserTab {
  tab = open_quick_tab(address: "/?week=999999999")
  tab.resize(width, height)
  key_in(tab, 0, 11)
  if is_over {
    expect becomes_true(2m, () => tab.count(css(".results")) == 1)
  } else {
    tab.press("p")
  }

  wait(500ms)
  expect week_shown(tab) == "Week 999999999"
  tab
}

fn check_share_fits(tab: BrowserTab, count: Int, width: Int, height: Int) {
  expect not tab.overflows_horizontally(css("html, .pause, .results, .share, .share *"))
  check_in_view(tab, ".week-number, .share button, {link_field}", count, width, height)
}

test "a phone shows the whole number and the button, with no sideways scroll" {
  set_time_limit(5m)
  (width, height) = each(phones)
  is_over = each(false, true)
  tab = open_on_phone(width, height, is_over)
  check_share_fits(tab, 2, width, height)
  tab.tap("Copy link")
  wait(500ms)
  expect tab.copied() == "{site}/?week=999999999" and tab.is_visible("Link copied")
  check_in_view(tab, ".share [role=status]", 1, width, height)
  check_share_fits(tab, 2, width, height)
}

test "a phone shows all of a link that wasn't copied" with Copier = RefusingCopier {} {
  set_time_limit(5m)
  (width, height) = each(phones)
  is_over = each(false, true)
  tab = open_on_phone(width, height, is_over)
  tab.tap("Copy link")
  wait(500ms)
  check_share_fits(tab, 3, width, height)
}
