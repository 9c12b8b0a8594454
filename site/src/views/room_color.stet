// Rooms take their colors in turn. style.css has a class for each, from `room-0` on.
const color_count = 6

// Returns the number in the class of the room at this position.
pub fn room_color(position: Int) -> Int { position % color_count }
