/* The union's rate book, held in memory. README.md describes the file's format. */
#ifndef RATEBOOK_H
#define RATEBOOK_H

#include <stddef.h>

struct rb_book;

struct rb_error {
  long line; /* Counts from 1. It's 0 if no one line is at fault. */
  const char *reason;
};

/* Loads the contents of a rate-book file. Returns NULL and fills in *error if they aren't valid.
   A loaded book never changes, so any number of threads may read it. */
struct rb_book *rb_load(const char *contents, size_t size, struct rb_error *error);

void rb_free(struct rb_book *book);

/* Returns how many minutes a break has to last to count as a meal. */
long rb_minimum_meal(const struct rb_book *book);

/* Returns a classification's steps in cents, which the book owns, and sets *count to their number.
   Returns NULL if the book has no such classification. */
const long *rb_steps(const struct rb_book *book, const char *name, size_t name_size, size_t *count);

#endif
