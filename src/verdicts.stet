// What a dropped session says about the handovers around it.
import ./names { Neighbor }

// Where a phone found service again after its link dropped.
pub type Reconnection = nowhere | here | at(Neighbor)
