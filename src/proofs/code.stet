// Why a code that's written reads back as the same terms.
part of code

// It has only digits, capitals and decimal points.
spec fn is_plain(text: [u8]) -> Bool {
  every byte in text { '0' <= byte <= '9' or 'A' <= byte <= 'Z' or byte == '.' }
}

// `code` has just these terms, each followed by `_`.
spec fn is_written(code: [u8], terms: [Term]) -> Bool {
  opaque
  (code.size == 0 and terms.size == 0)
    or (code.size > 0 and code[code.size - 1] == '_' and only_terms(code[..code.size - 1], terms))
}

spec fn only_terms(code: [u8], terms: [Term]) -> Bool {
  grammar.terms(code) == terms
    and grammar.no_shows(code).size == 0
    and every part in grammar.parts(code) { grammar.term(part) is not none }
}

proof fn plain_is_one_part(text: [u8]) {
  require is_plain(text)
  claim grammar.parts(text) == [text]
}

proof fn parts_are_joined(a: [u8], b: [u8]) {
  claim grammar.parts(a + "_" + b) == grammar.parts(a) + grammar.parts(b)
  claim grammar.terms(a + "_" + b) == grammar.terms(a) + grammar.terms(b)
  claim grammar.no_shows(a + "_" + b) == grammar.no_shows(a) + grammar.no_shows(b)
}

proof fn term_reads_back(term: Term, penalty: [u8]) {
  require is_plain(penalty), grammar.penalty(penalty) == term.value
  claim only_terms(decimal(term.days) + "D" + penalty, [term])

  spec text = decimal(term.days) + "D" + penalty
  number_reads_back(term.days, 0)
  prove text.find('D') == decimal(term.days).size
  plain_is_one_part(text)
}

proof fn term_is_added(code: [u8], terms: [Term], term: Term, penalty: [u8]) {
  require is_written(code, terms), is_plain(penalty), grammar.penalty(penalty) == term.value
  claim is_written(code + decimal(term.days) + "D" + penalty + "_", terms + [term])

  spec text = decimal(term.days) + "D" + penalty
  term_reads_back(term, penalty)
  if code.size > 0 { parts_are_joined(code[..code.size - 1], text) }
}

proof fn no_show_is_added(code: [u8], terms: [Term], no_show: Penalty, penalty: [u8]) {
  require is_written(code, terms), is_plain(penalty), grammar.penalty(penalty) == no_show

  spec whole = code + "NS" + penalty
  claim grammar.terms(whole) == terms and grammar.no_shows(whole) == [no_show]
  claim every part in grammar.parts(whole) {
    grammar.term(part) is not none or grammar.no_show(part) is not none
  }

  spec text = "NS".bytes + penalty
  prove grammar.no_show(text) == no_show and grammar.term(text) is none
  plain_is_one_part(text)
  prove grammar.terms(text).size == 0 and grammar.no_shows(text) == [no_show]
  if code.size > 0 {
    parts_are_joined(code[..code.size - 1], text)
    prove whole == code[..code.size - 1] + "_" + text
  }
}

// A schedule that follows another's steps, as if they were terms, always agrees with it.
proof fn steps_decide_the_penalty(
  original: schedule.Schedule<Penalty>,
  again: schedule.Schedule<Penalty>,
  notice: Duration,
) {
  require original.initial == :free, policy.follows(again, original.steps, notice)
  claim again.at(notice) == original.at(notice)

  schedule.lasts_until_next_step(original, notice)
}
