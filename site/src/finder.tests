import test_tabs { open_tab, role }

with test_tabs

test "Find a street takes the map's spelling, and lists the full name" {
  set_time_limit(120s)
  tab = open_tab("/")
  for (typed, name) in [
    ("Weir Ln", "Weir Lane"),
    ("weir ln", "Weir Lane"),
    ("Abbey Rd", "Abbey Road"),
    ("Weir Lane", "Weir Lane"),
    ("Keep St", "Keep Street"),
  ] {
    tab.type("Find a street", typed)
    expect tab.texts(role(:option)) == [name]
  }

  tab.type("Find a street", "Weir Rd")
  expect tab.is_visible("No street has that name.")
}
