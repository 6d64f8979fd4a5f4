// Everything that an answer depends on, as it is at one moment.
import ./caps { Cap }
import ./drainage { Basin, Cell, Drainage }
import ./projection { Land }
import ./regrowth { Percent, Tables }
import ./survey { Footprint }

// `caps` is by the stream's name.
pub data Forest {
  drainage: Drainage,
  tables: Tables,
  footprints: List<Footprint>,
  caps: Map<Text, Percent>,
}

// Returns the land with every disturbance on it, and with these cells marked as proposed.
pub fn Forest.land(self, proposed: [Cell]) -> Land {
  Land { tables: @tables, streams: survey.patches(@drainage, @footprints, proposed) }
}

pub fn Forest.cap_on(self, basin: Basin) -> Cap? {
  Cap { basin, percent: try @caps.get(basin.stream.name) }
}
