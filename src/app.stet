// The state of the interface, and what the archivist can do to it.
import ./scrap { Scrap }

pub data App { scraps: List<Scrap> }
