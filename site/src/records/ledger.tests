import test_tabs { css }
import ../page_helpers { open_game, text_of }
import ../rules/game { Game }
import ../rules/helpers { new_game_at }

with test_tabs

test "the ledger draws each line from its own figures" {
  ledger = [
    Entry { week: 11, till: 0, players: 60, skippers: 0, rates: List.filled(10, 60) },
    Entry {
      week: 12,
      till: 400,
      players: 30,
      skippers: 20,
      rates: List.filled_by(10, at => at * 15),
    },
  ]
  tab = open_game(Game { ..Game(1), ledger })
  tab.click("Ledger")
  expect tab.attribute(css(".players"), "points") == "0,0 300,60"
  expect tab.attribute(css(".skippers"), "points") == "0,120 300,80"
  expect tab.attribute(css(".till"), "points") == "0,120 300,0"
  expect tab.attribute(css("polyline.rate:last-child"), "points") == "0,0 300,60"
  expect text_of(tab, ".axis") == "60 | 0 | $4.00 | 0¢ | 60¢ | 0¢"
  expect text_of(tab, ".year") == "Y2 | Y2 | Y2"
}

test "the chart of worth spans its panel above its legend, and the other two line up" {
  set_time_limit(120s)
  tab = open_game(new_game_at(:emporium))
  tab.click("Ring the bell")
  tab.click("Ledger")

  // At 1080, the two are side by side, and only the first has a caption of two lines.
  for (width, is_side_by_side) in [(1366, true), (1080, true), (390, false)] {
    tab.resize(width, 768)
    panel = tab.bounding_box(css("[role=tabpanel]:has(.chart)"))
    [craze, till, worth] = tab.bounding_boxes(css(".chart")) else panic("there are three charts")
    expect (worth.x, worth.width) == (panel.x, panel.width) and worth.height > 2.0 * till.height
    expect tab.bounding_box(css(".rate[stroke='#b9774e']")).width > 0.85 * panel.width
    expect tab.bounding_box(css(".legend")).y >= worth.y + worth.height
    expect (craze.width, craze.height) == (till.width, till.height)
    expect if is_side_by_side { craze.y == till.y } else { craze.x == till.x }
  }
}
