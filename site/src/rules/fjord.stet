// What stands where in the fjord, and how much of it a lens takes in.
import ./compass { Spot, degree, half_turn, sweep_between }

// The glacier is due north of the boat.
pub const glacier_bearing = 0

// The lens takes in this much on each side of where it points.
pub const half_view = 35 * degree

// A shaving mirror on his camera faces straight behind the lens, and takes in this much.
pub const mirror_half_view = 30 * degree

pub table Summer | title: Str      | has_mirror: Bool {
  first          | "First summer"  | false
  second         | "Second summer" | true
}

// The towers run from west to east. A larger one takes longer to fall, in milliseconds.
pub table Tower | title: Str    | bearing: Int | width: Int | height: Int | fall_time: Int {
  needle        | "Needle"      | -2850        | 7          | 43          | 2200
  bishop        | "Bishop"      | -2150        | 11         | 39          | 2800
  organ         | "Organ"       | -1250        | 14         | 46          | 3600
  cathedral     | "Cathedral"   | 0            | 21         | 57          | 4200
  dowager       | "Dowager"     | 1200         | 13         | 43          | 3300
  wardrobe      | "Wardrobe"    | 2100         | 12         | 33          | 2600
  olaf          | "Little Olaf" | 2850         | 9          | 21          | 2000
}

pub fn Tower.full_title(self) -> Text {
  if self == :olaf { @title } else { "The {@title}" }
}

// Every tower stands this far from the boat, and falls straight toward it.
pub const tower_distance = 92

// Standing or falling, a tower reaches this angle to each side of its bearing.
pub fn Tower.half_width(self) -> Int { @width * 39 }

// The angle between the tower's middle and the lens's, when the camera points this way.
pub fn Tower.off_lens(self, heading: Int) -> Int { sweep_between(heading, @bearing).abs() }

// The mirror's middle is half a turn from the lens's.
pub fn Tower.off_mirror(self, heading: Int) -> Int { half_turn - @off_lens(heading) }

// Whether any of the tower is in the lens.
pub fn Tower.is_in_view(self, heading: Int) -> Bool {
  @off_lens(heading) <= half_view + @half_width()
}

pub fn Tower.is_in_mirror(self, summer: Summer, heading: Int) -> Bool {
  summer.has_mirror and @off_mirror(heading) <= mirror_half_view + @half_width()
}

// Where his camera has a tower. Nothing shows through a misted mirror, so that films nothing.
pub table Framing | is_on_film: Bool {
  in_shot         | true
  in_mirror       | true
  in_mist         | false
  out_of_shot     | false
}

pub fn Tower.framing(self, summer: Summer, heading: Int, is_misted: Bool) -> Framing {
  if @is_in_view(heading) { return :in_shot }
  if not @is_in_mirror(summer, heading) { return :out_of_shot }
  if is_misted { :in_mist } else { :in_mirror }
}

// Something that a pebble can draw his eye to. Its charm is how long he first looks at it.
pub table Lure | title: Str | spot: Spot                     | charm: Int {
  gull         | "Gull"     | Spot { east: -36, north: 2 }   | 6000
  bell         | "Bell"     | Spot { east: -23, north: -27 } | 6000
  seal         | "Seal"     | Spot { east: 27, north: -19 }  | 7000
}

const lure_reach = 14

// The lure that a pebble here counts as. From the boat, one that's in line with a lure is as good
// as one beside it.
pub fn lure_of(spot: Spot) -> Lure? {
  if Lure.all.first_where(lure => lure.spot.distance_to(spot) <= lure_reach) is some(lure) {
    return lure
  }

  bearing = spot.bearing()
  Lure.all.first_where(lure => lure.spot.bearing() == bearing)
}

// The fjord's walls are this far east and west of the boat.
pub const half_breadth = 85

// Whether a spot is open water, as opposed to the shore, the ice or the far sea.
pub fn is_water(spot: Spot) -> Bool {
  spot.east.abs() < half_breadth and -3 * tower_distance < spot.north < tower_distance
}
