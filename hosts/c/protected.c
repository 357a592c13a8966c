// Runs the optimized package on read-only memory, where any write kills the process, even one that
// stores the value that was there. It also checks that a caller's mistakes panic.
#include "calls.h"
#include <string.h>
#include <sys/mman.h>
#include <unistd.h>

static Slice zeros(size_t size) {
  int flags = MAP_PRIVATE | MAP_ANONYMOUS;
  Item *data = mmap(0, sizeof(Item) * (size + 1), PROT_READ | PROT_WRITE, flags, -1, 0);
  assert(data != MAP_FAILED);
  for (size_t i = 0; i < size; i++) data[i] = item_of(0);
  return (Slice){data, size};
}

static Slice protect(Slice slice, size_t start, size_t end) {
  assert(mprotect(slice.data + start, sizeof(Item) * (end - start), PROT_READ) == 0);
  return slice;
}

// Read-only items: class 0, then class 1 from `first`, and then `last_class` from `second`.
static Slice three_runs(size_t size, size_t first, size_t second, int64_t last_class) {
  Slice slice = zeros(size);
  for (size_t i = first; i < size; i++) slice.data[i] = item_of(i < second ? 1 : last_class);
  return protect(slice, 0, size);
}

static void grouped_arrays_are_not_written(size_t size, size_t scratch_size) {
  Slice scratch = protect(zeros(scratch_size), 0, scratch_size);
  for (size_t a = 0; a <= 3; a++) {
    for (size_t b = a; b <= 3; b++) {
      size_t first = size * a / 3, second = size * b / 3;
      Slice ascending = three_runs(size, first, second, 2);
      items_group(ascending, scratch);
      items_partition(ascending, scratch);
      items_rotate(ascending, 0, scratch);
      items_rotate(ascending, size, scratch);

      Slice gathered = three_runs(size, first, second, 0);
      items_gather(gathered, first, scratch);
      items_gather(gathered, (first + second) / 2, scratch);
      items_gather(gathered, second, scratch);

      items_IntSlice rows = selected_rows(gathered);
      assert(items_record(gathered, first, as_record(rows), scratch));
      assert(items_record(gathered, (first + second) / 2, as_record(rows), scratch));
      assert(items_record(gathered, second, as_record(rows), scratch));
      for (int is_undo = 0; is_undo <= 1; is_undo++) {
        assert(items_move(is_undo, gathered, rows, first, scratch));
        assert(items_move(is_undo, gathered, rows, (first + second) / 2, scratch));
        assert(items_move(is_undo, gathered, rows, second, scratch));
      }
    }
  }
}

// Only the stretch from the first selected item to the last is writable. Starting the slice 7
// items in keeps the ends of that stretch from lining up with the package's batches.
static void gather_stays_within_reach(size_t pages, size_t spacing, size_t scratch_size) {
  // This many items of either kind fill whole pages.
  size_t page = sysconf(_SC_PAGESIZE) / 8, start = 2 * page, end = pages * page;
  size_t size = end + 2 * page;
  Slice all = zeros(size);
  for (size_t i = start; i < end; i += spacing) all.data[i] = item_of(1);
  all.data[end - 1] = item_of(1);
  protect(all, 0, start);
  protect(all, end, size);
  items_gather((Slice){all.data + 7, size - 7}, size / 2, zeros(scratch_size));
  assert(class_of(all.data[start]) == 0 && class_of(all.data[end - 1]) == 0);
  assert(class_of(all.data[7 + size / 2]) == 1);
}

// Every other item is selected, so they would have to move if the record weren't one entry short.
static void refused_recording_writes_no_item(size_t size, size_t scratch_size) {
  Slice slice = zeros(size), scratch = protect(zeros(scratch_size), 0, scratch_size);
  for (size_t i = 0; i < size; i += 2) slice.data[i] = item_of(1);
  items_MutableIntSlice record = as_record(selected_rows(slice));
  record.size--;
  assert(!items_record(protect(slice, 0, size), size / 2, record, scratch));
}

// Makes a stretch unreadable too. A slice of tasks is read on its way in from C, so it can't be.
static void hide(Slice slice, size_t start, size_t end) {
#ifdef TASKS
  protect(slice, start, end);
#else
  assert(mprotect(slice.data + start, sizeof(Item) * (end - start), PROT_NONE) == 0);
#endif
}

// As above, but the items beyond the reach can't be read, and the position may be at either end.
static void moves_stay_within_reach(size_t pages, size_t spacing, size_t scratch_size) {
  size_t page = sysconf(_SC_PAGESIZE) / 8, start = 2 * page, end = pages * page;
  Slice all = zeros(end + 2 * page), scratch = zeros(scratch_size);
  for (size_t i = start; i < end; i += spacing) all.data[i] = item_of(1);
  all.data[end - 1] = item_of(1);
  Slice slice = {all.data + 7, all.size - 7};
  items_IntSlice rows = selected_rows(slice);
  hide(all, 0, start);
  hide(all, end, all.size);

  size_t positions[] = {start - 7, all.size / 2, end - 7};
  for (int p = 0; p < 3; p++) {
    assert(items_move(false, slice, rows, positions[p], scratch));
    assert(class_of(all.data[p == 0 ? end - 1 : start]) == 0);
    assert(items_move(true, slice, rows, positions[p], scratch));
    for (size_t i = 0; i < rows.size; i++) assert(class_of(slice.data[rows.data[i]]) == 1);
  }
}

// Moves three rows a few places in a list of ten million, and puts them back. That stretch starts
// or ends at the edge of a page, and the other pages are hidden.
static void short_move_leaves_a_long_list_alone(bool is_at_start) {
  size_t page = sysconf(_SC_PAGESIZE) / 8, start = (5000000 / page + 1) * page;
  Slice all = zeros(10000000 + 2 * page), none = zeros(0);
  Slice slice = {all.data + start + (is_at_start ? 0 : page - 10) - 5000000, 10000000};
  int64_t rows[] = {5000000, 5000002, 5000006};
  for (int i = 0; i < 3; i++) slice.data[rows[i]] = item_of(1);
  hide(all, 0, start);
  hide(all, start + page, all.size);

  assert(items_move(false, slice, (items_IntSlice){rows, 3}, 5000010, none));
  for (int i = 0; i < 10; i++) assert(class_of(slice.data[5000000 + i]) == (i >= 7));
  assert(items_move(true, slice, (items_IntSlice){rows, 3}, 5000010, none));
  for (int i = 0; i < 3; i++) assert(class_of(slice.data[rows[i]]) == 1);
}

// The bad class comes in the grouped prefix, in a small block or in a paged one.
static void bad_class_panics(int64_t class, size_t at, size_t scratch_size) {
  Slice slice = zeros(20000), scratch = zeros(scratch_size);
  slice.data[5] = item_of(2);
  slice.data[at] = item_of(class);
  assert(items_TRY(NULL, items_group(slice, scratch)) != items_RETURNED);
  assert(strstr(items_stopped(), "out of range"));
}

int main(void) {
  size_t sizes[] = {0, 1, 3, 64, 65, 200, 5000, 100001}, scratch_sizes[] = {0, 10, 1000, 200000};
  for (int s = 0; s < 4; s++) {
    for (int i = 0; i < 8; i++) grouped_arrays_are_not_written(sizes[i], scratch_sizes[s]);
    gather_stays_within_reach(50, 2, scratch_sizes[s]);
    gather_stays_within_reach(50, 777, scratch_sizes[s]);

    // Sides of this length are swept as the test sees them.
    gather_stays_within_reach(200, 2, scratch_sizes[s]);
    gather_stays_within_reach(200, 777, scratch_sizes[s]);
    moves_stay_within_reach(3, 100, scratch_sizes[s]);
    moves_stay_within_reach(200, 2, scratch_sizes[s]);
    moves_stay_within_reach(200, 777, scratch_sizes[s]);
    refused_recording_writes_no_item(200, scratch_sizes[s]);
    refused_recording_writes_no_item(100001, scratch_sizes[s]);
    bad_class_panics(3, 0, scratch_sizes[s]);
    bad_class_panics(-1, 100, scratch_sizes[s]);
    bad_class_panics(256, 9999, scratch_sizes[s]);
    bad_class_panics(3, 19999, scratch_sizes[s]);
  }

  short_move_leaves_a_long_list_alone(true);
  short_move_leaves_a_long_list_alone(false);

  Slice four = zeros(4), none = zeros(0);
  assert(items_TRY(NULL, items_gather(four, 5, none)) != items_RETURNED);
  assert(items_TRY(NULL, items_rotate(four, -1, none)) != items_RETURNED);
}
