import test_tabs { BrowserTab, css }
import ./gestures {
  drag, enter_row, heading, loom, open_loom, open_red_box, save_elsewhere, saved_painting, steps,
  weave_along,
}
import ./weaving/sketches { red_box }

with test_tabs

test "no drag or key in Weave along changes the painting, and Undo's keys don't move my place" {
  set_time_limit(120s)
  tab = open_red_box()
  for button in ["Mirror", "Undo"] { tab.click(button) }
  if each(false, true) { tab.click("Cut it down") }
  tab.click("Weave along")
  enter_row(tab, "25")
  tab.press("ctrl+z")
  drag(tab, [(31, 11), (41, 41)])
  for key in ["ctrl+shift+z", "space", "shift+right", "space", "ctrl+z"] {
    tab.press_in(loom(), key)
    expect saved_painting(tab) == red_box() and tab.value("Row") == "25"
  }

  for button in ["Back to the loom", "Undo"] { tab.click(button) }
  expect saved_painting(tab) == cartoon.Cartoon()
  tab.click("Weave along")
  expect heading(tab) == "Row 25, going right"
}

test "the arrows don't move my place from the other screens" {
  set_time_limit(120s)
  tab = open_red_box()
  if each(false, true) { tab.resize(390, 800) }
  tab.press("up")
  tab.press_in(loom(), "up")
  tab.click("Cut it down")
  tab.press("up")
  tab.click("Weave along")
  expect heading(tab) == "Row 1, going right"
}

// The row that the tab is at, and then any notice.
fn standing(tab: BrowserTab) -> List<Text> { [tab.value("Row")] + tab.texts(css(".changed p")) }

fn first_length(tab: BrowserTab) -> Text {
  for button in ["Cut it down", "By bobbin"] { tab.click(button) }
  line = tab.texts(css("tbody tr:has(button)"))[0]
  tab.click("Back to the loom")
  line
}

test "a change of length alone gets no notice" {
  set_time_limit(120s)
  tab = weave_along(red_box(), row: 26)
  for button in ["Back to the loom", "Box"] { tab.click(button) }
  expect first_length(tab) == "1 Undyed 1–72 28.88 m"
  drag(tab, [(41, 51), (45, 60)])
  expect first_length(tab) == "1 Undyed 1–72 27.21 m"
  tab.click("Weave along")
  expect standing(tab) == ["26"] and tab.is_enabled("Next row")
}

test "hooks that move below my place get a notice, until they move back or I go there" {
  set_time_limit(120s)
  tab = weave_along(red_box(), row: 26)
  for button in ["Back to the loom", "Box"] { tab.click(button) }
  drag(tab, [(11, 31), (15, 32)])
  tab.click("Weave along")
  expect standing(tab) == ["26", "Row 23 has changed since you wove it."]
  for button in ["Back to the loom", "Undo", "Weave along"] { tab.click(button) }
  expect standing(tab) == ["26"]

  for button in ["Back to the loom", "Redo"] { tab.click(button) }
  tab.reload()
  tab.click("Weave along")
  expect standing(tab) == ["26", "Row 23 has changed since you wove it."]
  tab.click("Go to row 23")
  expect standing(tab) == ["23"]
  tab.press("up")
  expect standing(tab) == ["24"]
}

test "hooks that slid out of the hem get no notice, if a longer seam has them in the same rows" {
  set_time_limit(120s)
  tab = weave_along(red_box(rows: (1, 10)), row: 4)
  expect steps(tab) == [
    "Bobbin 3, Undyed. Weave warps 64 to 16, starting over.",
    "Bobbin 2, Madder red. Hook it around bobbin 3. Weave warps 15 to 11, starting under.",
    "Bobbin 1, Undyed. Hook it around bobbin 2. Weave warps 10 to 1, starting over.",
  ]
  expect heading(tab) == "Row 4, going left"
  tab.click("Previous row")
  expect steps(tab).map(step => step.contains("Hook")) == [false, false, false]

  enter_row(tab, "8")
  for button in ["Back to the loom", "Box"] { tab.click(button) }
  drag(tab, [(11, 11), (15, 12)])
  tab.click("Weave along")
  expect saved_painting(tab) == red_box(rows: (1, 12)) and standing(tab) == ["8"]
}

test "another tab's limit holds me at my place, until I carry on" {
  set_time_limit(120s)
  (first, second) = (weave_along(red_box(), row: 26), open_loom())
  next = first.bounding_box("Next row")

  // A number that's half typed isn't taken when the notice comes.
  first.type("Row", "3")
  second.type("Slit limit", "0")
  for key in ["up", "up", "down"] { first.press(key) }
  expect standing(first) == ["26", "Row 21 has changed since you wove it."]
  expect ["Next row", "Previous row", "Row"].all(control => first.is_disabled(control))
  expect first.bounding_box("Next row") == next

  second.click("Weave along")
  expect standing(second) == standing(first)
  first.click("Carry on")
  expect standing(first) == ["26"] and standing(second) == ["26"]
  second.click("Back to the loom")
  second.type("Slit limit", "4")
  expect standing(first) == ["26", "Row 21 has changed since you wove it."]
}

test "two tabs take turns at moving one place" {
  (first, second) = (weave_along(red_box()), weave_along(red_box()))
  for tab in [first, second, second, first] { tab.click("Next row") }
  expect standing(first) == ["5"] and standing(second) == ["5"]
}

test "a tab that slept through a change to a woven row doesn't move past it" {
  tab = weave_along(red_box(), row: 26)
  tab.store(:unsent, "slit_limit", "0", is_heard: false)
  tab.click("Next row")
  expect standing(tab) == ["26", "Row 21 has changed since you wove it."]

  // Nor does an answer accept a change that it never showed.
  save_elsewhere(tab, red_box(rows: (5, 30)), is_heard: false)
  tab.click("Carry on")
  expect standing(tab) == ["26", "Row 5 has changed since you wove it."]
}

test "a tab that slept through a change says so as Weave along opens" {
  tab = weave_along(red_box(), row: 26)
  tab.click("Back to the loom")
  save_elsewhere(tab, red_box(rows: (5, 30)), is_heard: false)
  tab.click("Weave along")
  expect standing(tab) == ["26", "Row 5 has changed since you wove it."]
}

test "a row that I wove from a sleeping tab's old directions gets a notice" {
  tab = weave_along(cartoon.Cartoon(), row: 21)
  save_elsewhere(tab, red_box(), is_heard: false)
  tab.click("Next row")
  expect standing(tab) == ["22", "Row 21 has changed since you wove it."]
}

test "a tab that slept through another's moves doesn't take my place back" {
  set_time_limit(120s)
  tab = weave_along(red_box(), row: 40)
  at_forty = tab.stored(:unsent, "progress")
  enter_row(tab, "26")
  tab.store(:unsent, "progress", at_forty, is_heard: false)
  tab.click("Next row")
  expect standing(tab) == ["41"]

  tab.store(:unsent, "slit_limit", "0")
  tab.click("Carry on")
  tab.store(:unsent, "slit_limit", "4")
  tab.store(:unsent, "progress", at_forty, is_heard: false)
  tab.click("Carry on")
  expect standing(tab) == ["40"]
}

test "weaving along goes on when nothing can be saved, and keeps the limit that was set" {
  set_time_limit(120s)
  tab = weave_along(red_box(), row: 2)
  tab.click("Back to the loom")
  tab.set_storage_full(true)
  tab.type("Slit limit", "9")
  for button in ["Weave along", "Next row", "Next row"] { tab.press_in(button, "enter") }
  expect standing(tab) == ["4"] and tab.has_text(css("body"), "couldn't be saved")
  tab.press_in("Back to the loom", "enter")
  expect tab.value("Slit limit") == "9"
}

test "a place that can't be read starts at row 1, and is set aside" {
  unreadable = each("7", "\{\"woven\":[{"[],".repeat(71)}[]]}", `{"woven":[],"rows_back":1}`)
  tab = weave_along(red_box())
  tab.store(:unsent, "progress", unreadable)
  tab.click("Next row")
  expect standing(tab) == ["2"] and tab.stored(:unsent, "progress.unread") == unreadable
}

// Leaves Weave along, paints a box, and comes back.
fn paint_box(tab: BrowserTab, warps: (Int, Int), rows: (Int, Int)) {
  for button in ["Back to the loom", "Box"] { tab.click(button) }
  drag(tab, [(warps.0, rows.0), (warps.1, rows.1)])
  tab.click("Weave along")
}

// I've reached row 40, and have gone back to row 11.
fn look_back() -> BrowserTab {
  tab = weave_along(cartoon.Cartoon(), row: 40)
  enter_row(tab, "10")
  tab.click("Next row")
  tab.reload()
  tab.click("Weave along")
  tab
}

test "the rows below the highest that I've reached stay woven while I look back" {
  set_time_limit(120s)
  tab = look_back()
  paint_box(tab, (41, 45), (21, 25))
  tab.press("up")
  expect standing(tab) == ["11", "Row 21 has changed since you wove it."]
  expect ["Next row", "Previous row", "Row"].all(control => tab.is_disabled(control))
  expect heading(tab) == "Row 11, going right"
  expect steps(tab) == ["Bobbin 1, Undyed. Weave warps 1 to 64, starting over."]
  expect tab.name_of(loom()) == "The back of the tapestry, woven up through row 11"

  for button in ["Back to the loom", "Undo", "Weave along"] { tab.click(button) }
  expect standing(tab) == ["11"]
  paint_box(tab, (41, 45), (41, 45))
  expect standing(tab) == ["11"]
}

test "Go to row can take me up, and makes that row the highest that I've reached" {
  set_time_limit(120s)
  tab = look_back()
  paint_box(tab, (41, 45), (21, 25))
  tab.click("Go to row 21")
  expect standing(tab) == ["21"]
  paint_box(tab, (11, 15), (31, 35))
  expect standing(tab) == ["21"]
  paint_box(tab, (11, 15), (15, 18))
  expect standing(tab) == ["21", "Row 15 has changed since you wove it."]
}

test "Carry on stays put, and makes my place the highest that I've reached" {
  set_time_limit(120s)
  tab = look_back()
  paint_box(tab, (41, 45), (21, 25))
  tab.click("Carry on")
  expect standing(tab) == ["11"]
  paint_box(tab, (11, 15), (15, 18))
  expect standing(tab) == ["11"]
  paint_box(tab, (11, 15), (5, 8))
  expect standing(tab) == ["11", "Row 5 has changed since you wove it."]
}

test "tabs share the highest row, even one that slept while it was reached" {
  set_time_limit(120s)
  first = weave_along(red_box(), row: 10)
  at_ten = first.stored(:unsent, "progress")
  for row in ["40", "10"] { enter_row(first, row) }
  back_at_ten = first.stored(:unsent, "progress")
  first.store(:unsent, "progress", at_ten)
  first.store(:unsent, "progress", back_at_ten, is_heard: each(true, false))
  first.click("Previous row")

  second = open_loom()
  second.type("Slit limit", "0")
  second.click("Weave along")
  for tab in [first, second] {
    expect standing(tab) == ["9", "Row 21 has changed since you wove it."]
  }
}
