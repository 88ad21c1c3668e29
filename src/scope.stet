// Which satellites a station follows.
import sha256
import ./element_set { Satellite }

// A list is as the station wrote it, so it may be in any order and have repeats.
pub type Scope = everything | only(List<Satellite>)

// Stands for a list's satellites in a point, which has no room for them.
pub type ListId = Int where it >= 0

// Stations keep these in their points, so a later build has to work out the same ones.
pub fn Scope.list_id(self) -> ListId? {
  :only(listed) = self else return none
  var satellites = listed.sorted(), spelled = List<u8>()
  satellites.dedup()
  for satellite in satellites { spelled.put_be32(u32(satellite)) }
  first_bits = sha256.sha256(spelled).be64(0) else panic("a digest has 32 bytes")
  ListId(first_bits >> 1)
}
