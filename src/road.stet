// The road, and how it looks from beside the riders.
//
// The wind never changes, but the picture turns with the road. So in a bend it's the wind that
// seems to swing round, while the road ahead and behind curves away.
import ./plate
import ./scenery { Landmark, Prop }
import ./wind { Tilt }

pub const columns_per_frame = 3

// The picture turns about this cell, which is always in the middle of the road.
pub const middle_x = 35
pub const middle_y = 10

// Each edge of the road is this many rows from its middle.
pub const half_width = 7

// The lower verge has this many rows, so the top of a tall landmark there overlaps the road.
const verge_rows = 3

// A bend takes the wind from one full tilt to the other, a step in each frame.
pub const bend_frames = 2 * wind.full_tilt

pub type Verge = upper | lower

// Distances are in columns, from where the middle of the picture is in the first frame.
pub data Roadside { landmark: Landmark, distance: Int, verge: Verge }

// `bends` has the frame at which each bend begins. They're in order, and don't overlap.
pub data Road { first_tilt: Tilt, bends: List<Int> = [], roadside: List<Roadside> = [] }

// The verge that the wind comes from.
pub fn windward(tilt: Tilt) -> Verge {
  if tilt > 0 { :upper } else { :lower }
}

pub fn Road.tilt(self, frame: Int) -> Tilt {
  var tilt = @first_tilt
  for bend in @bends { tilt -= tilt.sign() * (frame - bend).clamp(0, bend_frames) }
  tilt
}

// How many ticks below `middle_y` the middle of the road is, at column `x` of this frame.
pub fn Road.drop(self, frame: Int, x: Int) -> Int {
  ahead = x - middle_x
  var ticks = 0
  for column in min(0, ahead)..max(0, ahead) {
    ticks += @tilt(frame + (column + 1).floor_div(columns_per_frame)) - @tilt(frame)
  }

  ticks * ahead.sign()
}

// Returns the landmarks that can be seen in this frame, or whose shelter can.
pub fn Road.props(self, frame: Int) -> List<Prop> {
  @roadside.filter_map(item => @prop(item, frame))
}

fn Road.prop(self, item: Roadside, frame: Int) -> Prop? {
  landmark = item.landmark
  left = middle_x + item.distance - frame * columns_per_frame
  if left + landmark.width() <= 0 or left - landmark.reach >= plate.width { return none }

  middle = middle_y + @drop(frame, left + landmark.width() / 2) / wind.ticks_per_row
  bottom = match item.verge {
    :upper => middle - half_width + 1
    :lower => middle + half_width + verge_rows
  }

  Prop { landmark, left, top: bottom - landmark.height() }
}
