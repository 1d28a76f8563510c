import test_tabs { css, open_tab }
import ../helpers { due }

with test_tabs

test "the currency, the tax's name, the paper and the ink change the sheet" {
  tab = open_tab("/")
  tab.type("Currency", "CAD")
  tab.type("Tax", "GST")
  tab.type("Paper", "Letter")
  tab.click("Navy")
  expect due(tab) == "CA$7,798.86" and tab.is_visible("GST 19% on 5,477.20")
  expect tab.texts(css(".carry b")) == ["6,688.00", "6,688.00", "7,083.00"]
  expect tab.count(css(".draft .sheet[style*='#23427a']")) == 2
}
