#include "ratebook.h"

#include <stdlib.h>
#include <string.h>

#define MAX_MINUTES 1440L
#define MAX_CENTS 100000000L

/* A piece of the book's text. It has no terminating zero. */
struct span {
  const char *data;
  size_t size;
};

struct rb_class {
  struct rb_class *next;
  struct span name;
  long *steps;
  size_t step_count;
};

struct rb_book {
  char *text;        /* A copy of the file, which the names point into. */
  long minimum_meal; /* 0 until its line has been read. */
  struct rb_class *classes;
};

static void *allocate(size_t count, size_t size) {
  void *memory = calloc(count, size);
  if (memory == NULL) abort();
  return memory;
}

static int is_blank(char c) { return c == ' ' || c == '\t' || c == '\r'; }

static void skip(struct span *text, size_t count) {
  text->data += count;
  text->size -= count;
}

static struct span trim(struct span text) {
  while (text.size > 0 && is_blank(text.data[0])) skip(&text, 1);
  while (text.size > 0 && is_blank(text.data[text.size - 1])) text.size--;
  return text;
}

static int equals(struct span text, const char *data, size_t size) {
  return text.size == size && memcmp(text.data, data, size) == 0;
}

/* Removes and returns what comes before the separator, or everything if there is none. */
static struct span take_until(struct span *rest, char separator) {
  const char *found = memchr(rest->data, separator, rest->size);
  struct span taken = *rest;
  if (found != NULL) taken.size = (size_t)(found - rest->data);
  skip(rest, taken.size + (found != NULL));
  return taken;
}

/* Removes and returns the next word, which is empty if there are no more. */
static struct span take_word(struct span *rest) {
  struct span word = *rest = trim(*rest);
  word.size = 0;
  while (word.size < rest->size && !is_blank(rest->data[word.size])) word.size++;
  skip(rest, word.size);
  return word;
}

/* Returns -1 unless the text is a whole number from 0 to max. */
static long parse_number(struct span text, long max) {
  long number = 0;
  size_t i;
  if (text.size == 0) return -1;
  for (i = 0; i < text.size; i++) {
    if (text.data[i] < '0' || text.data[i] > '9') return -1;
    number = number * 10 + (text.data[i] - '0');
    if (number > max) return -1;
  }
  return number;
}

/* Each of the read_ functions returns what's wrong with its text, or NULL if nothing is. */

static const char *read_minimum_meal(struct rb_book *book, struct span text) {
  if (book->minimum_meal != 0) return "minimum_meal is given twice";
  book->minimum_meal = parse_number(trim(text), MAX_MINUTES);
  return book->minimum_meal < 1 ? "minimum_meal has to be from 1 to 1440 minutes" : NULL;
}

static const char *read_steps(struct rb_class *entry, struct span text) {
  struct span word;
  long cents, previous = 0;

  /* Every step but the last takes at least a digit and a blank. */
  entry->steps = allocate(text.size / 2 + 1, sizeof *entry->steps);
  for (word = take_word(&text); word.size > 0; word = take_word(&text)) {
    cents = parse_number(word, MAX_CENTS);
    if (cents < 0) return "a step has to be whole cents, from 0 to 100000000";
    if (cents < previous) return "a step is less than the one before it";
    entry->steps[entry->step_count++] = previous = cents;
  }
  return entry->step_count == 0 ? "expected a name, a colon and at least one step" : NULL;
}

static const char *read_class(struct rb_book *book, struct span text) {
  struct span name = trim(take_until(&text, ':'));
  struct rb_class *entry;
  size_t count;

  if (name.size == 0) return "a class needs a name";
  if (memchr(name.data, ',', name.size) != NULL) return "a class's name can't have a comma";
  if (rb_steps(book, name.data, name.size, &count) != NULL) return "this class is given twice";

  entry = allocate(1, sizeof *entry);
  entry->name = name;
  entry->next = book->classes;
  book->classes = entry;
  return read_steps(entry, text);
}

static const char *read_line(struct rb_book *book, struct span line) {
  struct span keyword = take_word(&line);
  if (keyword.size == 0 || keyword.data[0] == '#') return NULL;
  if (equals(keyword, "minimum_meal", 12)) return read_minimum_meal(book, line);
  if (equals(keyword, "class", 5)) return read_class(book, line);
  return "expected minimum_meal or class";
}

static const char *read_book(struct rb_book *book, struct span text, long *line) {
  const char *reason;

  if (text.size >= 3 && memcmp(text.data, "\357\273\277", 3) == 0) skip(&text, 3); /* A BOM. */
  for (*line = 1; text.size > 0; ++*line) {
    reason = read_line(book, take_until(&text, '\n'));
    if (reason != NULL) return reason;
  }

  *line = 0;
  if (book->minimum_meal == 0) return "there is no minimum_meal";
  return book->classes == NULL ? "there is no class" : NULL;
}

struct rb_book *rb_load(const char *contents, size_t size, struct rb_error *error) {
  struct rb_book *book = allocate(1, sizeof *book);
  struct span text;

  book->text = allocate(size + 1, 1);
  if (size > 0) memcpy(book->text, contents, size);
  text.data = book->text;
  text.size = size;

  error->reason = read_book(book, text, &error->line);
  if (error->reason == NULL) return book;
  rb_free(book);
  return NULL;
}

void rb_free(struct rb_book *book) {
  struct rb_class *entry, *next;
  for (entry = book->classes; entry != NULL; entry = next) {
    next = entry->next;
    free(entry->steps);
    free(entry);
  }
  free(book->text);
  free(book);
}

long rb_minimum_meal(const struct rb_book *book) { return book->minimum_meal; }

const long *rb_steps(const struct rb_book *book, const char *name, size_t name_size, size_t *count) {
  const struct rb_class *entry;
  for (entry = book->classes; entry != NULL; entry = entry->next) {
    if (equals(entry->name, name, name_size)) {
      *count = entry->step_count;
      return entry->steps;
    }
  }
  return NULL;
}
