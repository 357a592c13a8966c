// Runs the optimized package on read-only memory, where any write kills the process, even one that
// stores the value that was there. It also checks that a caller's mistakes panic.
#include "numbers.h"
#include <assert.h>
#include <string.h>
#include <sys/mman.h>
#include <unistd.h>

typedef numbers_MutableIntSlice Slice;

static Slice zeros(size_t size) {
  void *data = mmap(0, 8 * size + 8, PROT_READ | PROT_WRITE, MAP_PRIVATE | MAP_ANONYMOUS, -1, 0);
  assert(data != MAP_FAILED);
  return (Slice){data, size};
}

static Slice protect(Slice slice, size_t start, size_t end) {
  assert(mprotect(slice.data + start, 8 * (end - start), PROT_READ) == 0);
  return slice;
}

// Read-only numbers: zeros, then ones from `first`, and then `last_value` from `second`.
static Slice three_runs(size_t size, size_t first, size_t second, int64_t last_value) {
  Slice slice = zeros(size);
  for (size_t i = first; i < size; i++) slice.data[i] = i < second ? 1 : last_value;
  return protect(slice, 0, size);
}

static void grouped_arrays_are_not_written(size_t size, size_t scratch_size) {
  Slice scratch = protect(zeros(scratch_size), 0, scratch_size);
  for (size_t a = 0; a <= 3; a++) {
    for (size_t b = a; b <= 3; b++) {
      size_t first = size * a / 3, second = size * b / 3;
      Slice ascending = three_runs(size, first, second, 2);
      numbers_group(ascending, scratch);
      numbers_partition(ascending, scratch);
      numbers_rotate(ascending, 0, scratch);
      numbers_rotate(ascending, size, scratch);

      Slice gathered = three_runs(size, first, second, 0);
      numbers_gather(gathered, first, scratch);
      numbers_gather(gathered, (first + second) / 2, scratch);
      numbers_gather(gathered, second, scratch);
    }
  }
}

// Only the stretch from the first selected number to the last is writable. Starting the slice 7
// numbers in keeps the ends of that stretch from lining up with the package's rows.
static void gather_stays_within_reach(size_t spacing, size_t scratch_size) {
  size_t page = sysconf(_SC_PAGESIZE) / 8, start = 2 * page, end = 50 * page, size = 52 * page;
  Slice all = zeros(size);
  for (size_t i = start; i < end; i += spacing) all.data[i] = 1;
  all.data[end - 1] = 1;
  protect(all, 0, start);
  protect(all, end, size);
  numbers_gather((Slice){all.data + 7, size - 7}, size / 2, zeros(scratch_size));
  assert(all.data[start] == 0 && all.data[7 + size / 2] == 1 && all.data[end - 1] == 0);
}

// The bad class comes in the grouped prefix, in a small block or in a paged one.
static void bad_class_panics(int64_t class, size_t at, size_t scratch_size) {
  Slice numbers = zeros(20000), scratch = zeros(scratch_size);
  numbers.data[5] = 2;
  numbers.data[at] = class;
  assert(numbers_TRY(NULL, numbers_group(numbers, scratch)) != numbers_RETURNED);
  assert(strstr(numbers_stopped(), "out of range"));
}

int main(void) {
  size_t sizes[] = {0, 1, 3, 64, 65, 200, 5000, 100001}, scratch_sizes[] = {0, 10, 1000, 200000};
  for (int s = 0; s < 4; s++) {
    for (int i = 0; i < 8; i++) grouped_arrays_are_not_written(sizes[i], scratch_sizes[s]);
    gather_stays_within_reach(2, scratch_sizes[s]);
    gather_stays_within_reach(777, scratch_sizes[s]);
    bad_class_panics(3, 0, scratch_sizes[s]);
    bad_class_panics(-1, 100, scratch_sizes[s]);
    bad_class_panics(256, 9999, scratch_sizes[s]);
    bad_class_panics(3, 19999, scratch_sizes[s]);
  }

  Slice four = zeros(4), none = zeros(0);
  assert(numbers_TRY(NULL, numbers_gather(four, 5, none)) != numbers_RETURNED);
  assert(numbers_TRY(NULL, numbers_rotate(four, -1, none)) != numbers_RETURNED);
}
