// The state of the interface, and what the user can do to it.
import ./statement { Entry }

pub data App { entries: List<Entry>, selected: Size = 0 }
