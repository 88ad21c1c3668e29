// Which satellites a station follows.
import sha256
import ./element_set { Satellite }

// A list is as the station wrote it, so it may be in any order and have repeats.
pub type Scope = everything | only(List<Satellite>)

pub spec fn Scope.has(self, satellite: Satellite) -> Bool {
  match self {
    :everything => true
    :only(listed) => listed.has(satellite)
  }
}

// Each of a list's satellites once, lowest first.
pub fn in_order(listed: [Satellite]) -> List<Satellite> {
  claim every satellite: Satellite { result.has(satellite) == listed.has(satellite) }
  claim result.strictly_sorted((a, b) => a < b)

  var satellites = listed.sorted()
  satellites.dedup()
  satellites
}

// Stands for a list's satellites in a point, which has no room for them.
pub type ListId = Int where it >= 0

// Stations keep these in their points, so a later build has to work out the same ones.
pub fn Scope.list_id(self) -> ListId? {
  claim (result is none) == (self is :everything)

  :only(listed) = self else return none
  var spelled = List<u8>()
  for satellite in in_order(listed) { spelled.put_be32(u32(satellite)) }
  first_bits = sha256.sha256(spelled).be64(0) else panic("a digest has 32 bytes")
  ListId(first_bits >> 1)
}

// So a station's point goes on working, however it orders or repeats its list.
pub proof fn same_satellites_have_the_same_id(list: List<Satellite>, other: List<Satellite>) {
  require every satellite: Satellite { list.has(satellite) == other.has(satellite) }
  claim Scope.only(list).list_id() == Scope.only(other).list_id()

  same_members_sorted(in_order(list), in_order(other), (a, b) => a < b)
}
