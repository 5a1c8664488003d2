// Turns are told relative to the last one, so a curve, its rotations and its mirror images all look
// alike, and each teaches the others. The tables here go between that view and the picture's.
import ./cracks { Direction, Exits }

// A zigzag turns the other way from the last turn, as on a staircase. A curl turns the same way
// again.
pub type Move = u8 where it < 3
pub const straight: Move = 0
pub const zigzag: Move = 1
pub const curl: Move = 2

// A set of moves, with a bit for each.
pub type Ways = u8 where it < 8

pub inline fn way(move: Move) -> Ways { u8(1) << move }

// Twice a border's heading, plus 1 if its last turn was to the left.
pub type Course = u8 where it < 8

pub inline fn setting_out(heading: Direction) -> Course { u8(2 * Int(heading)) }
pub inline fn heading(course: Course) -> Direction { Direction.all[course / 2] }

type Shift = i8 where -1 <= it <= 1

// A move and its outcome. The last two are 1 if the vertex that it leaves has that exit, counting
// only the way in and the way out.
pub data Stride { course: Course, move: Move, dx: Shift, dy: Shift, has_east: u16, has_south: u16 }

fn stride_for(course: Course, move: Move) -> Stride {
  was_left = course % 2 == 1
  is_left = was_left != (move == zigzag)
  (dx, dy) = (heading(course).dx, heading(course).dy)
  wanted = if move == straight { (dx, dy) } else if is_left { (dy, -dx) } else { (-dy, dx) }
  direction = Direction.all.first_where(other => (other.dx, other.dy) == wanted) else {
    panic("a quarter turn gives a direction")
  }

  Stride {
    course: setting_out(direction) + u8(Int(is_left)),
    move,
    dx: i8(direction.dx),
    dy: i8(direction.dy),
    has_east: u16(Int(direction is :east or heading(course) is :west)),
    has_south: u16(Int(direction is :south or heading(course) is :north)),
  }
}

const strides: List<Stride> = List.filled_by(8 * 4, i => stride_for(u8(i / 4), u8(i % 4 % 3)))

pub inline fn stride(course: Course, move: Move) -> Stride { strides[4 * Int(course) + move] }

fn ways_for(course: Course, exits: Exits) -> Ways {
  var ways: Ways = 0
  for move in straight..=curl {
    if exits & heading(stride_for(course, move).course).bit != 0 { ways |= way(move) }
  }

  ways
}

const ways_table: List<Ways> = List.filled_by(8 * 16, i => ways_for(u8(i / 16), i % 16))

// The exit that leads back isn't one of the ways on.
pub inline fn ways_on(course: Course, exits: Exits) -> Ways { ways_table[16 * Int(course) + exits] }

const first_strides: List<Stride> = List.filled_by(8 * 16, i => {
  stride_for(u8(i / 16), u8(min(ways_table[i].trailing_zeros(), curl)))
})

// The stride for the first of the ways on, of which there has to be one.
pub inline fn first_stride(course: Course, exits: Exits) -> Stride {
  first_strides[16 * Int(course) + exits]
}

const exits_table: List<u8> = List.filled_by(8 * 8, i => {
  course = u8(i / 8)
  var exits = heading(course).opposite().bit
  for direction in Direction.all {
    if Int(ways_for(course, direction.bit)) & i != 0 { exits |= direction.bit }
  }

  u8(exits)
})

// The exits include the one that leads back.
pub inline fn exits_for(course: Course, ways: Ways) -> Exits {
  Int(exits_table[8 * Int(course) + ways]) & 15
}

test "a staircase is all zigzags, and a pixel's outline is all curls" {
  var course = setting_out(:east)
  for expected in [Direction.north, Direction.east, Direction.north] {
    course = stride(course, zigzag).course
    expect heading(course) == expected
  }

  for expected in [Direction.west, Direction.south, Direction.east] {
    course = stride(course, curl).course
    expect heading(course) == expected
  }
}
