part of own_form

proof fn join_in_two(first: [[u8]], rest: [[u8]]) {
  require first.size > 0, rest.size > 0
  decreases rest.size
  claim (first + rest).join(" ") == first.join(" ") + " " + rest.join(" ")

  prove (first + rest)[..first.size + rest.size - 1] == first + rest[..rest.size - 1]

  if rest.size > 1 { join_in_two(first, rest[..rest.size - 1]) }
}
