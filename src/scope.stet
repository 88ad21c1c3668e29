// Which satellites a station follows.
import ./element_set { Satellite }

// A list is as the station wrote it, so it may be in any order and have repeats.
pub type Scope = everything | only(List<Satellite>)
