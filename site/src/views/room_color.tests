import test_tabs { BrowserTab, css }
import ../rules/fixtures { add_adult, three_rooms }
import ./driving { open_with, save_in_other_tab, saved_sheet, set_cell }

with test_tabs

// Kid 4 and Di are in Yew, which is the seventh room.
fn seven_rooms() -> BrowserTab {
  tab = open_with(three_rooms())
  tab.click("Rooms and ratios")
  for i, name in ["Ash", "Elm", "Fir", "Yew"] {
    tab.click("Add a room")
    tab.type("Name of room {i + 4}", name)
    tab.type("Capacity of room {i + 4}", "5")
  }

  tab.click("Save")
  var sheet = saved_sheet(tab)
  set_cell(edit sheet, "Kid 4", "Room", "Yew")
  add_adult(edit sheet, "Di", "Yew", "3-6")
  save_in_other_tab(tab, sheet)
  tab
}

test "the seventh room has the first one's color everywhere, and no other room has" {
  set_time_limit(120s)
  tab = seven_rooms()
  strips = List.filled_by(7, i => "[role=tab] .strip:nth-child({i + 2}).room-0")
  expect strips.map(it => tab.count(css(it))) == [5, 0, 0, 0, 0, 0, 5]
  expect tab.texts(css(".room-chart.room-0 h3")) == ["Acornholds 6", "Yewholds 5"]
  expect tab.texts(css(".on-duty.room-0")) == ["Acorn", "Yew"]
  expect tab.texts(css(".children .room-0")) == ["Acorn", "Acorn", "Acorn", "Yew"]
  expect tab.texts(css(".staff .room-0")) == ["Acorn", "Yew"]
}

const style_sheet: Str = embed "../../style.css"

test "style.css has a class for each color that's given out, and no other" {
  classes =
    style_sheet.lines().filter(it => it.starts_with(".room-")).map(it => Text(it.cut(' ').0))
  expect classes == List.filled_by(color_count, i => ".room-{room_color(i)}")
}
