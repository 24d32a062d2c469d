// An island's power station, for a training console to drive.

must only panic explicitly

import ./plant/engine
import ./plant/rotor
