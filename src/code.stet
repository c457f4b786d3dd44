// Reads and writes codes such as 14D1N_3D50P_NS100P.
part proofs/code

import ./grammar
import ./money
import ./policy { Occasion, Penalty, Policy, Term }
import ./schedule { Days }

pub table TermProblem | message: Str {
  malformed           | "isn't a term such as 14D1N, 3D50P or NS100P"
  too_many_days       | "has more days than the calendar does"
  too_many_nights     | "has more nights than can be counted"
  too_high_percent    | "is more than 100 percent"
}

pub type Problem = bad_term(Text, TermProblem) | deadline_conflict(Days) | no_show_conflict

pub fn Problem.message(self) -> Text {
  match self {
    :bad_term(term, problem) => "\"{term}\" {problem.message}"
    :deadline_conflict(days) => "{days}D has two different penalties"
    :no_show_conflict => "NS has two different penalties"
  }
}

pub fn parse(code: Str) -> Policy {
  claim succeeds == grammar.is_valid(code)
  claim if succeeds {
    every notice: Duration {
      policy.follows(result.cancellation, grammar.terms(code), notice)
    }
  }

  claim if succeeds {
    result.no_show == (grammar.no_shows(code).first() else result.cancellation.at(0s))
  }

  var terms = List<Term>(), no_show: Penalty? = none
  for at, text in code.split('_') {
    invariant at <= code.parts('_').size and _rest.remaining() == code.parts('_')[at..]

    spec done = grammar.parts(code)[..at]

    invariant every part in done {
      grammar.term(part) is not none or grammar.no_show(part) is not none
    }

    invariant terms == done.filter_map(part => grammar.term(part))
    invariant no_show == done.filter_map(part => grammar.no_show(part)).first()
    invariant every earlier in done.filter_map(part => grammar.no_show(part)) { no_show == earlier }

    prove text.upper_ascii() == grammar.parts(code)[at]
    match parse_part(text.upper_ascii()) catch e { fail Problem.bad_term(text, e) } {
      :cancellation(term) => terms.push(term)
      :no_show(penalty) => {
        if no_show is some(earlier) and earlier != penalty { fail Problem.no_show_conflict }
        no_show = penalty
      }
    }
  }

  Policy(terms, no_show) catch conflict { fail Problem.deadline_conflict(conflict.days) }
}

type Part = cancellation(Term) | no_show(Penalty)

fn parse_part(text: Str) -> Part {
  claim if fails { grammar.term(text) is none and grammar.no_show(text) is none }
  claim if succeeds {
    match result {
      :cancellation(term) => grammar.term(text) == term and grammar.no_show(text) is none
      :no_show(penalty) => grammar.no_show(text) == penalty and grammar.term(text) is none
    }
  }

  if text.strip_prefix("NS") is some(rest) { return :no_show(parse_penalty(rest)) }

  (digits, some(rest)) = text.cut('D') else fail TermProblem.malformed
  days = parse_count(digits, schedule.max_days, :too_many_days)
  :cancellation(Term { days, value: parse_penalty(rest) })
}

fn parse_penalty(text: Str) -> Penalty {
  claim if succeeds { grammar.penalty(text) == result } else { grammar.penalty(text) is none }

  if text.strip_suffix("N") is some(digits) {
    nights = parse_count(digits, Int.max_value(), :too_many_nights)
    return if nights == 0 { :free } else { :nights(nights) }
  }

  if text.strip_suffix("A") is some(price) {
    amount = money.parse(price) else fail TermProblem.malformed
    return if amount == 0 { :free } else { :amount(amount) }
  }

  digits = text.strip_suffix("P") else fail TermProblem.malformed
  percent = parse_count(digits, 100, :too_high_percent)
  if percent == 0 { :free } else { :percent(percent) }
}

fn parse_count(digits: Str, limit: Int, if_above: TermProblem) -> Int {
  claim succeeds == (digits.parse_digits(10) is some(count) and count <= limit)
  claim if succeeds { digits.parse_digits(10) == result }

  if digits.is_empty() or not digits.bytes.all(byte => byte.is_digit()) {
    fail TermProblem.malformed
  }

  digits.parse_digits_max(10, limit) else fail if_above
}

// The normal form has the deadlines from the earliest to the latest, and always ends with NS.
pub fn write(rules: Policy) -> Text {
  claim grammar.is_valid(result)
  claim grammar.terms(result) == rules.cancellation.steps
  claim grammar.no_shows(result) == [rules.no_show]

  var code = ""
  for at, term in rules.cancellation.steps {
    // What's written so far reads back as the terms so far.
    invariant is_written(code, rules.cancellation.steps[..at])

    proof term_is_added(code, rules.cancellation.steps[..at], term, write_penalty(term.value))
    code.add("{term.days}D{write_penalty(term.value)}_")
  }

  proof no_show_is_added(
    code,
    rules.cancellation.steps,
    rules.no_show,
    write_penalty(rules.no_show),
  )
  code + "NS{write_penalty(rules.no_show)}"
}

fn write_penalty(penalty: Penalty) -> Text {
  claim is_plain(result) and grammar.penalty(result) == penalty

  match penalty {
    :free => "0P"
    :nights(nights) => "{nights}N"
    :percent(percent) => "{percent}P"
    :amount(amount) => "{amount}A"
  }
}

// The normal form is always accepted, and has the typed code's penalty on every occasion.
pub proof fn normalizing_changes_no_penalty(code: Str) {
  claim if parse(code) returns typed and write(typed) returns normalized {
    every occasion: Occasion {
      parse(normalized).penalty(occasion) == typed.penalty(occasion)
    }
  }

  if parse(code) returns typed
      and write(typed) returns normalized
      and parse(normalized) returns again {
    spec before_every_deadline = 24h * (schedule.max_days + 1)
    schedule.lasts_until_next_step(typed.cancellation, before_every_deadline)
    prove every notice: Duration {
      again.cancellation.at(notice) == typed.cancellation.at(notice)
    } by {
      steps_decide_the_penalty(typed.cancellation, again.cancellation, notice)
    }
  }
}
