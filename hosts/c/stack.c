// Measures the stack that each call takes, by running it on a stack that's filled with a pattern.
// The limits here are the README's.
#include "calls.h"
#include <pthread.h>
#include <stdio.h>
#include <stdlib.h>
#include <string.h>

enum { stack_size = 1 << 20, pattern = 0xa5, kilobyte = 1024 };

// The compiler keeps items on the stack while it swaps them, which only shows with large ones.
#ifdef LARGE
_Static_assert(sizeof(Item) > kilobyte, "test/hosts.sh didn't make the tasks larger");
static const size_t for_items = 80 * sizeof(Item);
static const size_t sizes[] = {100, 16384, 20000, 300000};
#else
static const size_t for_items = 0;
static const size_t sizes[] = {100, 16384, 20000, 1000000, 10000000};
#endif

typedef struct {
  void (*call)(Slice items, Slice scratch);
  Slice items, scratch;
  char *top;
} Run;

static void gather_to_start(Slice items, Slice scratch) { items_gather(items, 0, scratch); }
static void gather_to_end(Slice items, Slice scratch) { items_gather(items, items.size, scratch); }
static void rotate(Slice items, Slice scratch) { items_rotate(items, items.size / 3, scratch); }

// These are found beforehand, so that `malloc` isn't measured.
static items_IntSlice rows;

static void move_and_undo(Slice items, Slice scratch) {
  assert(items_move(false, items, rows, items.size / 3, scratch));
  assert(items_move(true, items, rows, items.size / 3, scratch));
}

static void record(Slice items, Slice scratch) {
  assert(items_record(items, items.size / 3, as_record(rows), scratch));
}

static void *start(void *argument) {
  Run *run = argument;
  run->top = __builtin_frame_address(0);
  run->call(run->items, run->scratch);
  return NULL;
}

static Slice shuffled(size_t size, int classes) {
  Slice slice = {malloc(sizeof(Item) * size + 1), size};
  for (size_t at = 0; at < size; at++) slice.data[at] = item_of(random() % classes);
  return slice;
}

static size_t stack_taken(Run run) {
  static _Alignas(4096) unsigned char stack[stack_size];
  memset(stack, pattern, stack_size);

  pthread_attr_t attributes;
  pthread_t thread;
  assert(pthread_attr_init(&attributes) == 0);
  assert(pthread_attr_setstack(&attributes, stack, stack_size) == 0);
  assert(pthread_create(&thread, &attributes, start, &run) == 0);
  assert(pthread_join(thread, NULL) == 0);

  unsigned char *deepest = stack;
  while (*deepest == pattern) deepest++;
  return run.top - (char *)deepest;
}

static void check(const char *name, void (*call)(Slice, Slice), int classes, size_t size, int kb) {
  size_t scratch_sizes[] = {0, classes * 64, size / 8};
  for (int s = 0; s < 3; s++) {
    Run run = {call, shuffled(size, classes), shuffled(scratch_sizes[s], 1)};
    rows = selected_rows(run.items);
    size_t taken = stack_taken(run), limit = kb * kilobyte + for_items;
    assert(taken > 0);
    if (taken > limit) {
      fprintf(stderr, "%s of %zu items took %zu bytes, over %zu\n", name, size, taken, limit);
      exit(1);
    }

    free(run.items.data);
    free(run.scratch.data);
    free((void *)rows.data);
  }
}

int main(void) {
  for (size_t s = 0; s < sizeof sizes / sizeof *sizes; s++) {
    int kb = sizes[s] <= 100 ? 8 : 40;
    check("group", items_group, 3, sizes[s], kb);
    check("partition", items_partition, 2, sizes[s], kb);
    check("gather to the start", gather_to_start, 2, sizes[s], kb);
    check("gather to the end", gather_to_end, 2, sizes[s], kb);
    check("gather rows and put back", move_and_undo, 2, sizes[s], kb);
    check("gather and record", record, 2, sizes[s], kb);
    check("rotate", rotate, 2, sizes[s], 1);
#ifndef TASKS
    check("group in 256 classes", items_group_many, 256, sizes[s], sizes[s] <= 100 ? 20 : 100);
#endif
  }
}
