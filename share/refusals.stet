// The codes of the refusals that the page handles itself, by showing a warning and asking.
pub const takes_held_room = "takes_held_room"
pub const day_has_passed = "day_has_passed"
