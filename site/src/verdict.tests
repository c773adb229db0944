import test_tabs { css, open_tab }

with test_tabs

test "concrete at nine days a floor sets the pace" {
  link =
    each("?site=2&crews=0x9-10x4-20x4-30x3-45x4-55x4", "?site=1&crews=0x9-10x4-20x7-60x2-72x4-90x4")
  expect open_tab("/{link}").texts(css(".finding h2"))[0] == "Concrete set the pace"
}
