// Which cubes each unit is on, kept in an order that lets most words be matched greedily. The units
// with the fewest cubes choose first, and each prefers the cubes that later units want least.
import ./bits
import ./matching { Cubes, Unit, max_cubes }

pub type Cube = u8 where it < max_cubes

// On each of the cubes, whichever of the two units is there gives way to the other. So with one
// cube it repaints a face, and with two it swaps faces between them. Making it twice undoes it.
pub data Change { first: Unit, second: Unit, cubes: Cubes }

pub type Placement {
  pub readonly unit: Unit,
  count: u8 where it <= max_cubes = 0,
  preferred: [Cube; max_cubes] = [0; max_cubes],
}

pub inline fn Placement.cubes(self) -> [Cube] { @preferred[..@count] }

pub type Layout {
  pub readonly painted: List<Cubes>,  // by unit
  popularity: List<F32>,              // by unit
  position: List<u32>,                // by unit: where it is in `placements`
  placements: List<Placement>,        // sorted by their number of cubes
  starts: [u32; max_cubes + 1],       // by number of cubes: the first placement with that many
}

// `popularity` says how much the words use each unit. It only affects the order of preference.
pub fn Layout.new(painted: [Cubes], take popularity: List<F32>) -> Layout {
  var starts = [u32(painted.size); max_cubes + 1]
  starts[0] = 0
  var layout = Layout {
    painted: List.filled(painted.size, u64(0)),
    popularity,
    position: List.filled_by(painted.size, unit => u32(unit)),
    placements: List.filled_by(painted.size, unit => Placement { unit: u32(unit) }),
    starts,
  }

  for unit, cubes in painted { layout.toggle(u32(unit), cubes) }
  layout.sort_preferences()
  layout
}

// The units that are on no cube, on one, and on several. The last have the fewest cubes first.
pub inline fn Layout.unpainted(self) -> [Placement] { @placements[..@starts[1]] }
pub inline fn Layout.fixed(self) -> [Placement] { @placements[@starts[1]..@starts[2]] }
pub inline fn Layout.movable(self) -> [Placement] { @placements[@starts[2]..] }

pub inline fn Layout.apply(edit self, change: Change) {
  @toggle(change.first, change.cubes)
  @toggle(change.second, change.cubes)
}

// Changes leave the preferences a little out of order, so call this now and then.
pub fn Layout.sort_preferences(edit self) {
  var demand = [F32(0); max_cubes]
  for at in reverse Int(@starts[2])..@placements.size {
    edit placement = @placements[at]
    count = Int(placement.count)
    for next in 1..count {
      cube = placement.preferred[next]
      var gap = next
      while gap > 0 and demand[placement.preferred[gap - 1]] > demand[cube] {
        placement.preferred[gap] = placement.preferred[gap - 1]
        gap -= 1
      }

      placement.preferred[gap] = cube
    }

    share = @popularity[placement.unit] / F32(count * count)
    for cube in placement.cubes() { demand[cube] += share }
  }
}

inline fn Layout.toggle(edit self, unit: Unit, cubes: Cubes) {
  (erased, added) = (cubes & @painted[unit], cubes & ~@painted[unit])
  @painted[unit] ^= cubes
  if erased.is_power_of_two() and added.is_power_of_two() {
    @placements[@position[unit]].replace(u8(bits.lowest(erased)), u8(bits.lowest(added)))
  } else {
    bits.for_each(erased, cube => @erase(unit, u8(cube)))
    bits.for_each(added, cube => @paint(unit, u8(cube)))
  }
}

inline fn Layout.erase(edit self, unit: Unit, cube: Cube) {
  edit placement = @placements[@position[unit]]
  count = placement.count
  placement.replace(cube, placement.preferred[count - 1])
  placement.count -= 1
  @move(unit, @starts[count])
  @starts[count] += 1
}

inline fn Layout.paint(edit self, unit: Unit, cube: Cube) {
  edit placement = @placements[@position[unit]]
  placement.preferred[placement.count] = cube
  placement.count += 1
  count = placement.count
  @starts[count] -= 1
  @move(unit, @starts[count])
}

inline fn Layout.move(edit self, unit: Unit, to: u32) {
  from = @position[unit]
  @position[@placements[to].unit] = from
  @position[unit] = to
  @placements.swap(from, to)
}

inline fn Placement.replace(edit self, cube: Cube, other: Cube) {
  for at in 0..max_cubes {
    @preferred[at] = if @preferred[at] == cube { other } else { @preferred[at] }
  }
}
