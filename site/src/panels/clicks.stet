// Telling a click that was meant from one that wasn't.

// The ending's buttons appear where "Open the locker" was, so the second half of a double click
// would land on one of them, and skip the reveal.
pub fn is_deliberate(click: PointerEvent) -> Bool { click.click_count < 2 }
