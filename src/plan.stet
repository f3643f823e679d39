// What a ship means to do.
import json { Json }
import ./instant { Minute }
import ./timetable { Speed }
import ./units { Tugs }

// Inbound is from the sea to the berth.
pub type Direction = inbound | outbound

// `stretches` has an entry for each of the channel's, by name.
pub data Plan { departure: Minute, direction: Direction, stretches: Map<Text, Step> }

pub Plan is Json

pub data Step {
  knots: Speed,    // over the ground
  tugs: Tugs = 0,  // in attendance for as long as any part of the ship is in the stretch
}
