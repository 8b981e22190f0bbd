// Prices a whole report, and words the answer.

import ./penalties { Penalty, Rates }
import ./rate_book { RateBook }
import ./report { CrewMember, Line, Report }

data Pay { name: Text, classification: Text, earned: List<Penalty>, total: Int }

type Payroll { crew: List<Pay> = [], total: Int = 0 }
  claim every pay in @crew { pay.total == pay.earned.sum(penalty => penalty.cents) }
  claim @total == @crew.sum(pay => pay.total)

fn Payroll.add(edit self, member: CrewMember, rates: Rates) {
  claim @crew.size == (old @crew).size + 1 and @crew[..@crew.size - 1] == old @crew
  claim @crew.last() is some(pay) and is_pay_for(pay, member, rates)

  earned = penalties.for_shift(member.shift, rates)
  total = penalties.total(earned)
  @crew.push(Pay { name: member.name, classification: member.classification, earned, total })
  @total += total
}

data Mistake { line_number: Int, message: Text }
data Mistakes { all: List<Mistake> }

// Fails with all of the report's mistakes, so that the coordinator can mend them in one go.
fn price(wrap_report: Report, book: RateBook) -> Payroll fails Mistakes | rate_book.ModuleIsDown {
  // A report that's priced leaves nobody out.
  claim if succeeds { result.crew.size == wrap_report.lines.size }

  // Each person is priced from their own line, by their own classification's rates.
  claim if succeeds {
    every i, line in wrap_report.lines { is_priced_from(result.crew[i], line) }
  }

  // A report is refused only if it does have a mistake, or the module is down.
  claim if fails Mistakes { all } { all.size > 0 and are_mistakes_in(all, wrap_report.lines) }
  claim if fails rate_book.ModuleIsDown {} { rate_book.rates_for failed _ }

  var payroll = Payroll {}, mistakes = List<Mistake>()
  for done, line in wrap_report.lines {
    invariant payroll.crew.size + mistakes.size == done
    invariant if mistakes.is_empty() {
      every i in 0..done { is_priced_from(payroll.crew[i], wrap_report.lines[i]) }
    }

    invariant are_mistakes_in(mistakes, wrap_report.lines[..done])

    match line.entry {
      :bad(problem) => mistakes.push(Mistake { line_number: line.number, message: problem.message })
      :member(member) => if rate_book.rates_for(book, member.classification) is some(rates) {
        payroll.add(member, rates)
      } else {
        message = "the rate book has no classification \"{member.classification}\""
        mistakes.push(Mistake { line_number: line.number, message })
      }
    }
  }

  if not mistakes.is_empty() { fail Mistakes { all: mistakes } }
  payroll
}

fn format_money(cents: Int) -> Text { "{cents / 100}.{(cents % 100).zero_pad(2)}" }

fn format_payroll(payroll: Payroll) -> Text {
  var text = ""
  for pay in payroll.crew {
    text.add("CREW {pay.name}, {pay.classification}, {pay.earned.size}, {format_money(pay.total)}")
    for penalty in pay.earned {
      text.add(", {report.format_time(penalty.at)} {format_money(penalty.cents)}")
    }

    text.add("\n")
  }

  text + "TOTAL {format_money(payroll.total)}\n"
}

fn format_mistakes(mistakes: [Mistake]) -> Text {
  var text = ""
  for mistake in mistakes {
    text.add("ERROR line {mistake.line_number}: {mistake.message}\n")
  }

  text + refusal("{mistakes.size.with_noun("line has a mistake", "lines have mistakes")}")
}

// The last line of an answer that prices nobody.
pub fn refusal(reason: Str) -> Text { "REFUSED {reason}\n" }

pub fn answer(wrap_report: Report, book: RateBook) -> Text {
  payroll = price(wrap_report, book) catch e {
    return match e {
      Mistakes(mistakes) => format_mistakes(mistakes.all)
      rate_book.ModuleIsDown(_) => refusal("the pricing module keeps failing, so try again later")
    }
  }

  format_payroll(payroll)
}

// The rest of this file defines the terms that the claims use.

spec fn is_pay_for(pay: Pay, member: CrewMember, rates: Rates) -> Bool {
  shift = member.shift
  pay.name == member.name
    and pay.classification == member.classification
    and penalties.as_due(pay.earned) == penalties.due(shift.call, shift.meals, shift.wrap, rates)
    and pay.total == penalties.owed(shift.call, shift.meals, shift.wrap, rates)
}

spec fn is_priced_from(pay: Pay, line: Line) -> Bool {
  line.entry is :member(member) and any rate_book.rates_for(_, asked) returned found {
    asked == member.classification and found is some(rates) and is_pay_for(pay, member, rates)
  }
}

spec fn is_mistake_in(mistake: Mistake, line: Line) -> Bool {
  mistake.line_number == line.number and match line.entry {
    :bad(problem) => mistake.message == problem.message
    :member(member) => any rate_book.rates_for(_, asked) returned found {
      asked == member.classification and found is none
    }
  }
}

spec fn has_rates(line: Line) -> Bool {
  line.entry is :member(member) and any rate_book.rates_for(_, asked) returned found {
    asked == member.classification and found is not none
  }
}

spec fn are_mistakes_in(mistakes: [Mistake], lines: [Line]) -> Bool {
  are_all_real = every mistake in mistakes {
    any line in lines { is_mistake_in(mistake, line) }
  }

  is_none_left_out = every line in lines {
    has_rates(line) or any mistake in mistakes { is_mistake_in(mistake, line) }
  }

  are_all_real and is_none_left_out
}
