// Where things are in the picture of the palace, which is 1280 wide and 250 high.
import ./chores { Chore, Wing, wing_count }

pub const room_width = 160
pub const ceiling_y = 158
pub const floor_y = 238

const west_wall_x = 60
const hall_width = 200

// Half of the wings are on each side of the throne hall.
pub fn room_x(wing: Wing) -> Int {
  west_wall_x + Int(wing) * room_width + (if Int(wing) < wing_count / 2 { 0 } else { hall_width })
}

// A room's chores are spread evenly along its floor.
pub fn station_x(chore: Chore) -> Int {
  neighbors = chore.wing.chores()
  place = Int(chore) - Int(neighbors[0])
  room_x(chore.wing) + 20 + place * (room_width - 40) / (neighbors.size - 1)
}

expect (room_x(:library), room_x(:laundry)) == (380, 740)
expect (station_x(:wake_cow), station_x(:taste_milk)) == (1080, 1200)
