// The codes of the refusals that the page handles itself, by showing a warning and asking.
pub const takes_held_room = "takes_held_room"

// The text stays as it was first released, since a page that's open from before a deploy compares
// it.
pub const new_day_has_passed = "day_has_passed"
