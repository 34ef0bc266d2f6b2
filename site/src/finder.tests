import test_tabs { css, open_tab, role }
import ./rules/town { Street }

with test_tabs

test "Find a street takes the map's spelling, and lists the full name" {
  set_time_limit(120s)
  tab = open_tab("/")
  for (typed, name) in [
    ("Weir Ln", "Weir Lane"),
    ("weir ln", "Weir Lane"),
    ("Abbey Rd", "Abbey Road"),
    ("Weir Lane", "Weir Lane"),
    ("Keep St", "Keep Street"),
  ] {
    tab.type("Find a street", typed)
    expect tab.texts(role(:option)) == [name]
  }

  tab.type("Find a street", "Weir Rd")
  expect tab.is_visible("No street has that name.")
}

test "every street is found by the name that the map draws for it, and by its full name" {
  set_time_limit(240s)
  tab = open_tab("/")
  for street in Street.all {
    on_the_map = tab.texts(css("[data-street={street.name}] text")).join("")
    for typed in Set.of([on_the_map, "{street.label}"]) {
      tab.type("Find a street", typed)
      expect tab.texts(role(:option)) == [street.label]
    }
  }
}
