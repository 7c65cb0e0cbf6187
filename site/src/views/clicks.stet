// A move replaces the console, so the second click of a double click lands on whatever has taken
// the button's place. Buttons that move the day on ignore it.
pub fn is_first(click: PointerEvent) -> Bool { click.click_count <= 1 }
