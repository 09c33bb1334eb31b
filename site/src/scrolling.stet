// Moving a perch can shorten the advice, and with it the page. If that's scrolled to its end, the
// browser would then scroll back, and move the forest. So the page keeps room to stay where it is.
import browser

// The page is at least this many pixels taller than the window.
pub var room = 0.0

pub fn hold_still() { @room = window.scroll_y }

// The room is given up as it's scrolled out of sight.
pub fn watch() { window.on_scroll(_ => @room = min(@room, window.scroll_y)) }
