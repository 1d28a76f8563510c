import test_tabs { css, open_tab }
import ../helpers { backup_of, issue, restore_in }

with test_tabs

test "a backup takes everything to another browser, even if it's restored twice" {
  (home, away) = (open_tab("/"), open_tab("/", browser: "away"))
  home.type("Your name", "Ada")
  issue(home)
  home.click("It has been paid")
  home.click("Copy as draft")
  contents = backup_of(home)
  restore_in(away, contents)
  restore_in(away, contents)
  expect away.count(css("tbody tr")) == 2
    and away.texts(css("tbody tr")) == home.texts(css("tbody tr"))
}

test "a backup never replaces an issued invoice" {
  (home, away) = (open_tab("/"), open_tab("/", browser: "away"))
  home.click("Remove line 1")
  issue(home)
  issue(away)
  restore_in(away, backup_of(home))
  expect away.has_text(css(".toast"), "disagree about an issued invoice")
  expect away.texts(css("tbody td:last-child")) == ["€7,798.86"]
}

test "a draft that was changed here and issued elsewhere is listed beside the invoice" {
  (home, away) = (open_tab("/"), open_tab("/", browser: "away"))
  issue(home)
  away.click("Remove line 14")
  contents = backup_of(home)
  restore_in(away, contents)
  restore_in(away, contents)
  expect away.texts(css("tbody td:last-child")) == ["€7,508.86", "€7,798.86"]
}

test "a file that isn't a backup is turned away" {
  tab = open_tab("/")
  restore_in(tab, "[]")
  expect tab.has_text(css(".toast"), "can’t be read as a backup")
}

test "an old backup leaves no unseen draft of an issued invoice to follow a price" {
  set_time_limit(120s)
  tab = open_tab("/")
  contents = backup_of(tab)
  tab.click("Sheet")
  issue(tab)
  restore_in(tab, contents)
  tab.reload()
  tab.click("Saved prices")
  tab.click("Change Design")
  tab.type("Price for one", "1")
  tab.click("Save")
  expect tab.texts(css(".toast")) == ["Saved the price of “Design”. ×"]
}

test "a draft that she typed over the example is restored, even where the example was touched" {
  set_time_limit(120s)
  (home, away) = (open_tab("/"), open_tab("/", browser: "away"))
  home.click("Remove line 14")
  is_draft = each(true, false)
  if is_draft { away.click("Navy") } else { issue(away) }
  contents = backup_of(home)
  restore_in(away, contents)
  restore_in(away, contents)
  expect away.texts(css("tbody td:last-child")) == ["€7,508.86", "€7,798.86"]
  expect away.has_text(css(".toast"), "both versions were kept") == is_draft
}
