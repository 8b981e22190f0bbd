// Answers the port in rate_book.stet by calling the older module. A RateBook is its rb_book.
// files: legacy
// cc: -Ilegacy legacy/ratebook.c
#include "ratebook.h"
#include "stet.h"

static StetOutcome rate_book_RateBook_load(Bytes file_contents, StetOutcome ok(RateBook *result)) {
  struct rb_error error;
  struct rb_book *book = rb_load((const char *)file_contents.data, file_contents.size, &error);
  if (book) return ok((RateBook *)book);
  if (error.line == 0) return stet_fail("%s", error.reason);
  return stet_fail("line %ld: %s", error.line, error.reason);
}

static QuoteOrNone rate_book_RateBook_quote(RateBook *self, Text classification) {
  const struct rb_book *book = (const struct rb_book *)self;
  size_t count;
  const long *steps = rb_steps(book, classification.data, classification.size, &count);
  if (!steps) return (QuoteOrNone){.is_some = false};

  Quote quote = {.minimum_meal = rb_minimum_meal(book)};
  for (size_t i = 0; i < count; i++) stet_push(&quote.cents, steps[i]);
  return (QuoteOrNone){.is_some = true, .value = quote};
}

static void rate_book_free_RateBook(RateBook *self) { rb_free((struct rb_book *)self); }
