// Makes one call on a made-up list, for test/writes.py to watch. The items and the scratch are one
// allocation, which this file writes exactly once.
//
//     one_call CALL SHAPE SIZE SCRATCH_SIZE POSITION
#include "calls.h"
#include <stdlib.h>
#include <string.h>

// The worst that we know for a gather to the start. After a run of selected items come 320 more,
// each past a gap that's just long enough to rotate past, and then the last few.
static int64_t class_after_run(size_t at, size_t run, size_t size) {
  if (at >= size - 15) return 1;
  if (at <= run) return at > 0;
  size_t period = run + 322, offset = at - run;
  return offset % period == 0 && offset / period <= 320;
}

static int64_t class_at(const char *shape, size_t at, size_t size, int classes) {
  if (!strcmp(shape, "mixed")) return random() % classes;
  if (!strcmp(shape, "alternating")) return at % classes;
  if (!strcmp(shape, "descending")) return classes - 1 - at * classes / size;
  if (!strcmp(shape, "bursts_of_first")) return at % 32768 >= 40;
  if (!strcmp(shape, "bursts_of_last")) return at % 32768 < 40;
  if (!strcmp(shape, "spread_16000")) return class_after_run(at, 15665, size);
  if (!strcmp(shape, "spread_16335")) return class_after_run(at, 16000, size);
  if (!strcmp(shape, "crowded_end")) return at >= size - size / 16 && at % 1000 != 0;
  assert(!strcmp(shape, "grouped"));
  return at * classes / size;
}

int main(int count, char **args) {
  assert(count == 6);
  const char *call = args[1], *shape = args[2];
  size_t size = atol(args[3]), scratch_size = atol(args[4]), position = atol(args[5]);
  int classes = !strcmp(call, "group_many") ? 256 : !strcmp(call, "group") ? 3 : 2;

  Item *all = malloc(sizeof(Item) * (size + scratch_size));
  for (size_t at = 0; at < size + scratch_size; at++) {
    all[at] = item_of(at < size ? class_at(shape, at, size, classes) : 0);
  }

  Slice items = {all, size}, scratch = {all + size, scratch_size};
  items_IntSlice rows = selected_rows(items);
  if (!strcmp(call, "group")) items_group(items, scratch);
#ifndef TASKS
  else if (!strcmp(call, "group_many")) items_group_many(items, scratch);
#endif
  else if (!strcmp(call, "partition")) items_partition(items, scratch);
  else if (!strcmp(call, "gather")) items_gather(items, position, scratch);
  else if (!strcmp(call, "gather_rows")) assert(items_move(false, items, rows, position, scratch));
  else if (!strcmp(call, "put_back")) assert(items_move(true, items, rows, position, scratch));
  else if (!strcmp(call, "rotate")) items_rotate(items, position, scratch);
  else abort();
}
