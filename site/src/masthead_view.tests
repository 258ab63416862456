import test_tabs { css, open_tab }

with test_tabs

test "the links at the top bring their panels into view" {
  tab = open_tab("/")
  tab.resize(1280, 700)
  section = each(Section.all)
  tab.click(section.label)
  expect tab.bounding_box(css("#{section.name}")).y.abs() < 100.0
}
