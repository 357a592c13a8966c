// Gives one set of names to numbers.stet's exports, or to tasks.stet's if TASKS is defined. Both
// are built as a library named `items`.
#include "items.h"
#include <assert.h>
#include <stdlib.h>

#ifdef TASKS
typedef items_Task Item;
typedef items_MutableTaskSlice Slice;

static inline int64_t class_of(Item item) { return item.class_; }

// The tasks are never freed, so they can share one title.
static inline Item item_of(int64_t class) {
  static Item task;
  if (!task.title.size) task = items_new_task(0);
  task.class_ = class;
  return task;
}
#else
typedef int64_t Item;
typedef items_MutableIntSlice Slice;

static inline int64_t class_of(Item item) { return item; }
static inline Item item_of(int64_t class) { return class; }
#endif

// The rows of the items in class 1, which stands for the selected ones. They take no more room than
// they need, since test/writes.py takes the largest allocation to be the items.
static inline items_IntSlice selected_rows(Slice slice) {
  size_t count = 0, found = 0;
  for (size_t row = 0; row < slice.size; row++) count += class_of(slice.data[row]) == 1;
  int64_t *rows = malloc(sizeof(int64_t) * count + 1);
  for (size_t row = 0; row < slice.size; row++) {
    if (class_of(slice.data[row]) == 1) rows[found++] = row;
  }

  return (items_IntSlice){rows, count};
}

// Offers a list of rows as a record, which then has exactly the room that those rows need.
static inline items_MutableIntSlice as_record(items_IntSlice rows) {
  return (items_MutableIntSlice){(int64_t *)rows.data, rows.size};
}
