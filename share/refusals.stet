// The code of a refusal that the page handles itself, by showing a warning and asking.
pub const takes_held_room = "takes_held_room"
