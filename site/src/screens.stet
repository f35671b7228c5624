// Which of the page's screens is showing.
import icons
import ./store

pub table Screen | label: Str | icon: icons.Drawing {
  seating        | "Seating"  | icons.armchair
  room           | "Room"     | icons.layout_grid
  pupils         | "Pupils"   | icons.users
  history        | "History"  | icons.calendar_days
  print          | "Print"    | icons.printer
}

pub var current = Screen.seating

pub fn show(screen: Screen) {
  @current = screen
  store.pick(none)
}
