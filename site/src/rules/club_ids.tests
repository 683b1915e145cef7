// A name has the same id in the small club and the hill club, so a test can't take the wrong one.
import ./member { MemberId }
import ./ridge { TrailId, WaypointId }

pub const gate = WaypointId(1)
pub const pine = WaypointId(2)
pub const summit = WaypointId(3)
pub const saddle = WaypointId(4)
pub const temple = WaypointId(5)
pub const rock = WaypointId(10)  // Only the small club has it.

pub const gate_road = TrailId(6)
pub const pine_path = TrailId(7)
pub const saddle_path = TrailId(8)
pub const temple_steps = TrailId(9)

pub const ann = MemberId(1)
pub const bo = MemberId(2)
pub const cy = MemberId(3)  // Only the hill club has Cy.
