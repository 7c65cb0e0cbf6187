// The stop that the pointer or the focus is on, in the list or on the map. The map draws the way to
// it. It's cleared whenever the game changes, since that stop may have closed or gone.
import ./rules/town { Place }

pub var place: Place? = none

pub fn point_at(stop: Place) { @place = stop }

pub fn clear() { @place = none }
