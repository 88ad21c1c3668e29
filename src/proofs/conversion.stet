part of conversion

proof fn join_in_two(first: [[u8]], rest: [[u8]]) {
  require first.size > 0, rest.size > 0
  decreases rest.size
  claim (first + rest).join(" ") == first.join(" ") + " " + rest.join(" ")

  if rest.size > 1 { join_in_two(first, rest[..rest.size - 1]) }
}

proof fn words_read_back(words: [[u8]]) {
  require words.size > 0, every word in words { tle.is_word(word) }
  decreases words.size
  claim words.join(" ").word_list() == words and tle.is_printable(words.join(" "))

  if words.size > 1 { words_read_back(words[1..]) }
}

proof fn line_reads_back(words: [[u8]]) {
  require words.size > 0, every word in words { tle.is_word(word) }
  claim element_set.ends_with_check_digit(line_of(words)) and tle.is_printable(line_of(words))
  claim line_of(words).word_list().size == words.size + 1
    and line_of(words).word_list()[..words.size] == words
    and line_of(words).word_list()[words.size].size == 1

  body = words.join(" ")
  sum = element_set.digits_and_minus_signs(body)
  digit = signed_decimal(sum % 10)
  prove digit.size == 1 and digit[0] == '0' + sum % 10
  words_read_back(words + [digit])
  prove line_of(words)[..line_of(words).size - 1] == body + " "
}

proof fn epoch_reads_back(epoch: Epoch) {
  require tle.is_from_1957_to_2056(epoch)
  claim tle.is_word(epoch_word(epoch)) and own_form.epoch_of(epoch_word(epoch)) == epoch

  time.fraction_digits_give_nanos(epoch.micros * 1_000)
  time.timestamp_round_trip(epoch.seconds, zero_padded(epoch.micros * 1_000, 9)[..6], 0)
  prove epoch_word(epoch).get(17) != '6'
}
