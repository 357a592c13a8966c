// Gives one set of names to numbers.stet's exports, or to tasks.stet's if TASKS is defined. Both
// are built as a library named `items`.
#include "items.h"
#include <assert.h>

#ifdef TASKS
typedef items_Task Item;
typedef items_MutableTaskSlice Slice;

static inline int64_t class_of(Item item) { return item.class_; }

// The tasks are never freed, so they can share one title.
static inline Item item_of(int64_t class) {
  static Item task;
  if (!task.title.size) task = items_new_task(0);
  task.class_ = class;
  return task;
}
#else
typedef int64_t Item;
typedef items_MutableIntSlice Slice;

static inline int64_t class_of(Item item) { return item; }
static inline Item item_of(int64_t class) { return class; }
#endif
