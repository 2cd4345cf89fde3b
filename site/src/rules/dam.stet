// What the dam does with one hour of water. Volumes are whole megaliters (ML) and flows are whole
// megaliters an hour, so nothing is ever rounded.

pub const capacity = 120_000
pub const gate_count = 6
pub const flow_per_gate = 200

// This is the most that the river can carry through the town.
pub const bank_limit = 1_400

pub type Stored = Int where 0 <= it <= capacity
pub type Flow = Int where it >= 0
pub type Gates = Int where 0 <= it <= gate_count

// The inflow runs into the reservoir. The side river joins below the dam, so no gate can hold it.
pub data Rivers { inflow: Flow, side: Flow }

// `stored` is what the reservoir holds when the hour ends.
pub data Hour { inflow: Flow, side: Flow, released: Flow, spilled: Flow, stored: Stored }

pub fn run_hour(stored: Stored, gates: Gates, rivers: Rivers) -> Hour {
  claim result.inflow == rivers.inflow and result.side == rivers.side
  claim result.stored == stored + rivers.inflow - result.released - result.spilled

  // The gates pass what was asked of them, or less if that empties the reservoir.
  claim result.released <= gates * flow_per_gate
  claim result.released == gates * flow_per_gate or result.stored == 0

  // Only a full reservoir spills.
  claim result.spilled == 0 or result.stored == capacity

  available = stored + rivers.inflow
  released = min(gates * flow_per_gate, available)
  spilled = max(available - released - capacity, 0)
  Hour {
    inflow: rivers.inflow,
    side: rivers.side,
    released,
    spilled,
    stored: available - released - spilled,
  }
}

pub fn Hour.at_town(self) -> Flow { @released + @spilled + @side }

// The water that goes over the town's banks. A river that's exactly at the limit stays in them.
pub fn Hour.floodwater(self) -> Flow {
  claim (result > 0) == (@released + @spilled + @side > bank_limit)
  claim result == 0 or result == @released + @spilled + @side - bank_limit

  max(@at_town() - bank_limit, 0)
}
