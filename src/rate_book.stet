// The union's rate book, which the older C module in legacy/ holds. rate_book.c is the glue.

import glue
import reopen
import tasks
import ./penalties { Cents, Rates }

// A module that fails this many times in a row on one question is broken, and not unlucky.
const max_attempts = 10

pub foreign type RateBook

// The C module's answer, which only the guarded claims below make fit to use.
pub data Quote { minimum_meal: Int, cents: List<Int> }

pub port RateBooks {
  RateBook.load(file_contents: [u8]) -> RateBook fails glue.LibraryError

  // The time includes any reload, and every coordinator waits meanwhile.
  RateBook.quote(self, classification: Str) readonly within 10s -> Quote?
    guarded claim if result is :ok(some(quote)) { 1 <= quote.minimum_meal <= 24 * 60 }
    guarded claim if result is :ok(some(quote)) {
      quote.cents.size > 0
        and every cents in quote.cents { 0 <= cents <= penalties.max_cents }
        and every i in 1..quote.cents.size { quote.cents[i - 1] <= quote.cents[i] }
    }
}

pub data ModuleIsDown {}

// Loads a rate book that's loaded again whenever the C module crashes. The reload gets these same
// bytes, so a file that has been edited or removed since can't change an answer.
pub fn open(file_contents: [u8]) -> RateBook {
  reopen.after_crash(() => RateBook.load(file_contents))
}

// Returns none if the book has no such classification.
pub fn rates_for(book: RateBook, classification: Str) -> Rates? {
  claim before RateBooks.quote(_, asked) { asked == classification }

  // The rates are the module's answer, unchanged.
  claim if succeeds {
    any RateBooks.quote(_, _) returned :ok(answer) { is_quoted(result, answer) }
  }

  for _ in 0..max_attempts {
    // A crash, or a quote that breaks its guarded claims, is a panic, which ends just this task.
    answer = tasks.isolated(() => book.quote(classification)) catch stop {
      Log.line("the C module gave no usable quote: {stop}")
      continue
    }

    match answer {
      :ok(found) => {
        quote = try found

        // allow(slow-guard): a ladder has few steps, and the guarded claims have passed them.
        return Rates {
          minimum_meal: quote.minimum_meal,
          steps: quote.cents.map(cents => Cents(cents)),
        }
      }
      :malformed => Log.line("the C module's reply wasn't a quote")
      :timed_out | :canceled => {
        Log.line("the C module didn't answer in time")
        break  // Asking again would only keep everyone waiting longer.
      }
    }
  }

  fail ModuleIsDown {}
}

spec fn is_quoted(found: Rates?, answer: Quote?) -> Bool {
  quote = answer else return found is none
  found is some(rates)
    and rates.minimum_meal == quote.minimum_meal
    and rates.steps.size == quote.cents.size
    and every i, cents in quote.cents { rates.steps[i] == cents }
}
