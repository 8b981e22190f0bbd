// Prices a whole report, and words the answer.

import ./penalties { Penalty, Rates }
import ./rate_book { RateBook }
import ./report { CrewMember, Line, Report }

data Pay { name: Text, classification: Text, earned: List<Penalty>, total: Int }

type Payroll { crew: List<Pay> = [], total: Int = 0 }
  claim every pay in @crew { pay.total == pay.earned.sum(penalty => penalty.cents) }
  claim @total == @crew.sum(pay => pay.total)

fn Payroll.add(edit self, member: CrewMember, rates: Rates) {
  claim @crew.size == (old @crew).size + 1 and @crew[..@crew.size - 1] == old @crew
  claim @crew.last() is some(pay) and is_pay_for(pay, member, rates)

  earned = penalties.for_shift(member.shift, rates)
  total = penalties.total(earned)
  @crew.push(Pay { name: member.name, classification: member.classification, earned, total })
  @total += total
}

data Mistake { line_number: Int, message: Text }
data Mistakes { all: List<Mistake> }

// Fails with all of the report's mistakes, so that the coordinator can mend them in one go.
fn price(wrap_report: Report, book: RateBook) -> Payroll fails Mistakes | rate_book.ModuleIsDown {
  // A report that's priced leaves nobody out.
  claim if succeeds { result.crew.size == wrap_report.lines.size }

  // Each person is priced from their own line, by their own classification's rates.
  claim if succeeds {
    every i, line in wrap_report.lines { is_priced_from(result.crew[i], line) }
  }

  // A report is refused only if it does have a mistake, or the module is down.
  claim if fails Mistakes { all } { all.size > 0 and are_mistakes_in(all, wrap_report.lines) }
  claim if fails rate_book.ModuleIsDown {} { rate_book.rates_for failed _ }

  var payroll = Payroll {}, mistakes = List<Mistake>()
  for done, line in wrap_report.lines {
    invariant payroll.crew.size + mistakes.size == done
    invariant if mistakes.is_empty() {
      every i in 0..done { is_priced_from(payroll.crew[i], wrap_report.lines[i]) }
    }

    // The mistakes are just those of the lines so far.
    invariant are_mistakes_in(mistakes, wrap_report.lines[..done])

    match line.entry {
      :bad(problem) => mistakes.push(Mistake { line_number: line.number, message: problem.message })
      :member(member) => if rate_book.rates_for(book, member.classification) is some(rates) {
        payroll.add(member, rates)
      } else {
        message = "the rate book has no classification \"{member.classification}\""
        mistakes.push(Mistake { line_number: line.number, message })
      }
    }
  }

  if not mistakes.is_empty() { fail Mistakes { all: mistakes } }
  payroll
}

fn format_money(cents: Int) -> Text {
  proved require cents >= 0

  claim result == money_text(cents)

  "{cents / 100}.{(cents % 100).zero_pad(2)}"
}

fn format_payroll(payroll: Payroll) -> Text {
  claim result == payroll_text(payroll)

  var text = ""
  for done, pay in payroll.crew {
    invariant text == payroll.crew[..done].flat_map(each => crew_line(each))

    text.add("CREW {pay.name}, {pay.classification}, {pay.earned.size}, {format_money(pay.total)}")
    spec start = text
    for listed, penalty in pay.earned {
      invariant text == start + pay.earned[..listed].flat_map(each => penalty_text(each))

      text.add(", {report.format_time(penalty.at)} {format_money(penalty.cents)}")
    }

    text.add("\n")
  }

  text + "TOTAL {format_money(payroll.total)}\n"
}

fn format_mistakes(mistakes: [Mistake]) -> Text {
  claim result == mistakes_text(mistakes)

  var text = ""
  for done, mistake in mistakes {
    // The prover can find this by itself, but only after a long search.
    invariant text == mistakes[..done].flat_map(each => error_line(each))

    text.add("ERROR line {mistake.line_number}: {mistake.message}\n")
  }

  text + refusal("{mistakes.size.with_noun("line has a mistake", "lines have mistakes")}")
}

// The last line of an answer that prices nobody.
pub fn refusal(reason: Str) -> Text { "REFUSED {reason}\n" }

pub fn answer(wrap_report: Report, book: RateBook) -> Text {
  // The answer is the wording of what `price` made of this report.
  claim before price(priced, _) { identical(priced, wrap_report) }
  claim (any price(_, _) returned payroll { result == payroll_text(payroll) })
    or (any price(_, _) failed Mistakes { all } { result == mistakes_text(all) })
    or price failed rate_book.ModuleIsDown {}
      and result == "REFUSED the pricing module keeps failing, so try again later\n"

  payroll = price(wrap_report, book) catch e {
    return match e {
      Mistakes(mistakes) => format_mistakes(mistakes.all)
      rate_book.ModuleIsDown(_) => refusal("the pricing module keeps failing, so try again later")
    }
  }

  format_payroll(payroll)
}

// The rest of this file defines the terms that the claims use.

spec fn is_pay_for(pay: Pay, member: CrewMember, rates: Rates) -> Bool {
  shift = member.shift
  pay.name == member.name
    and pay.classification == member.classification
    and penalties.as_due(pay.earned) == penalties.due(shift.call, shift.meals, shift.wrap, rates)
    and pay.total == penalties.owed(shift.call, shift.meals, shift.wrap, rates)
}

spec fn is_priced_from(pay: Pay, line: Line) -> Bool {
  line.entry is :member(member) and any rate_book.rates_for(_, asked) returned found {
    asked == member.classification and found is some(rates) and is_pay_for(pay, member, rates)
  }
}

spec fn is_mistake_in(mistake: Mistake, line: Line) -> Bool {
  mistake.line_number == line.number and match line.entry {
    :bad(problem) => mistake.message == problem.message
    :member(member) => any rate_book.rates_for(_, asked) returned found {
      asked == member.classification and found is none
    }
  }
}

spec fn has_rates(line: Line) -> Bool {
  line.entry is :member(member) and any rate_book.rates_for(_, asked) returned found {
    asked == member.classification and found is not none
  }
}

spec fn are_mistakes_in(mistakes: [Mistake], lines: [Line]) -> Bool {
  are_all_real = every mistake in mistakes {
    any line in lines { is_mistake_in(mistake, line) }
  }

  is_none_left_out = every line in lines {
    has_rates(line) or any mistake in mistakes { is_mistake_in(mistake, line) }
  }

  are_all_real and is_none_left_out
}

// An answer, as README.md lays it out.
spec fn payroll_text(payroll: Payroll) -> [u8] {
  payroll.crew.flat_map(pay => crew_line(pay)) + "TOTAL " + money_text(payroll.total) + "\n"
}

spec fn crew_line(pay: Pay) -> [u8] {
  "CREW "
    + pay.name
    + ", "
    + pay.classification
    + ", "
    + decimal(pay.earned.size)
    + ", "
    + money_text(pay.total)
    + pay.earned.flat_map(penalty => penalty_text(penalty))
    + "\n"
}

spec fn penalty_text(penalty: Penalty) -> [u8] {
  ", " + report.time_text(penalty.at) + " " + money_text(penalty.cents)
}

spec fn mistakes_text(mistakes: [Mistake]) -> [u8] {
  noun = if mistakes.size == 1 { "line has a mistake" } else { "lines have mistakes" }
  mistakes.flat_map(mistake => error_line(mistake))
    + "REFUSED "
    + decimal_with_commas(mistakes.size)
    + " "
    + noun
    + "\n"
}

spec fn error_line(mistake: Mistake) -> [u8] {
  "ERROR line " + signed_decimal(mistake.line_number) + ": " + mistake.message + "\n"
}

spec fn money_text(cents: Int) -> [u8] {
  signed_decimal(cents / 100) + "." + zero_padded(cents % 100, 2)
}

// Someone who reads an amount as dollars, a point and two digits of cents gets what was worked out.
pub proof fn money_reads_back(cents: Int) {
  require 0 <= cents <= Int.max_value()

  spec text = money_text(cents)
  spec point = text.size - 3
  claim point > 0 and text[point] == '.'
  claim text[..point].parse_digits(10) is some(dollars)
    and text[point + 1..].parse_digits(10) is some(odd_cents)
    and 100 * dollars + odd_cents == cents
}
