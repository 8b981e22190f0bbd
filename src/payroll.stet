// Prices a whole report, and words the answer.

import ./penalties { Penalty, Rates }
import ./rate_book { RateBook }
import ./report { CrewMember, Report }

data Pay { name: Text, classification: Text, earned: List<Penalty>, total: Int }

type Payroll { crew: List<Pay> = [], total: Int = 0 }
  claim every pay in @crew { pay.total == pay.earned.sum(penalty => penalty.cents) }
  claim @total == @crew.sum(pay => pay.total)

fn Payroll.add(edit self, member: CrewMember, rates: Rates) {
  claim @crew.size == (old @crew).size + 1 and @crew[..@crew.size - 1] == old @crew
  claim @crew.last() is some(pay)
    and pay.name == member.name
    and pay.earned == penalties.for_shift(member.shift, rates)
    and pay.total == penalties.owed(member.shift.call, member.shift.meals, member.shift.wrap, rates)

  earned = penalties.for_shift(member.shift, rates)
  total = penalties.total(earned)
  @crew.push(Pay { name: member.name, classification: member.classification, earned, total })
  @total += total
}

data Mistake { line_number: Int, message: Text }
data Mistakes { all: List<Mistake> }

// Fails with all of the report's mistakes, so that the coordinator can mend them in one go.
fn price(wrap_report: Report, book: RateBook) -> Payroll {
  // A report that's priced leaves nobody out.
  claim if succeeds { result.crew.size == wrap_report.lines.size }

  var payroll = Payroll {}, mistakes = List<Mistake>()
  for line in wrap_report.lines {
    match line.entry {
      :bad(problem) => mistakes.push(Mistake { line_number: line.number, message: problem.message })
      :member(member) => if rate_book.rates_for(book, member.classification) is some(rates) {
        payroll.add(member, rates)
      } else {
        message = "the rate book has no classification \"{member.classification}\""
        mistakes.push(Mistake { line_number: line.number, message })
      }
    }
  }

  if not mistakes.is_empty() { fail Mistakes { all: mistakes } }
  payroll
}

fn format_money(cents: Int) -> Text { "{cents / 100}.{(cents % 100).zero_pad(2)}" }

fn format_payroll(payroll: Payroll) -> Text {
  var text = ""
  for pay in payroll.crew {
    text.add("CREW {pay.name}, {pay.classification}, {pay.earned.size}, {format_money(pay.total)}")
    for penalty in pay.earned {
      text.add(", {report.format_time(penalty.at)} {format_money(penalty.cents)}")
    }

    text.add("\n")
  }

  text + "TOTAL {format_money(payroll.total)}\n"
}

fn format_mistakes(mistakes: [Mistake]) -> Text {
  var text = ""
  for mistake in mistakes {
    text.add("ERROR line {mistake.line_number}: {mistake.message}\n")
  }

  text + refusal("{mistakes.size.with_noun("line has a mistake", "lines have mistakes")}")
}

// The last line of an answer that prices nobody.
pub fn refusal(reason: Str) -> Text { "REFUSED {reason}\n" }

pub fn answer(wrap_report: Report, book: RateBook) -> Text {
  payroll = price(wrap_report, book) catch e {
    return match e {
      Mistakes(mistakes) => format_mistakes(mistakes.all)
      rate_book.ModuleIsDown(_) => refusal("the pricing module keeps failing, so try again later")
    }
  }

  format_payroll(payroll)
}
