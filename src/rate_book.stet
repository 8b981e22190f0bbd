// The union's rate book, which the older C module in legacy/ holds. rate_book.c is the glue.

import glue
import ./penalties

pub foreign type RateBook

// The C module's answer, which only the guarded claims below make fit to use.
pub data Quote { minimum_meal: Int, cents: List<Int> }

pub port RateBooks {
  RateBook.load(file_contents: [u8]) -> RateBook fails glue.LibraryError

  RateBook.quote(self, classification: Str) readonly -> Quote?
    guarded claim if result is some(quote) { 1 <= quote.minimum_meal <= 24 * 60 }
    guarded claim if result is some(quote) {
      quote.cents.size > 0
        and every cents in quote.cents { 0 <= cents <= penalties.max_cents }
        and every i in 1..quote.cents.size { quote.cents[i - 1] <= quote.cents[i] }
    }
}
