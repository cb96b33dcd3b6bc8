import test_tabs { css, open_tab }

with test_tabs

test "a first visit shows the sample, with its figures picked out" {
  tab = open_tab("/")
  expect tab.texts(css(".report p:last-child .untagged")) == ["€1.25 billion", "€1,069 million"]
  expect tab.texts(css(".report tbody tr:nth-child(3) .mark")) == ["303", "(42)", "8,906", "8,455"]
}
