#include "capture.h"

#include <stdlib.h>
#include <string.h>

enum pass { FRONTS, BACKS };

struct capture {
  /* The register. */
  struct cap_entry *entries;
  int64_t shot_count;
  int64_t capacity; /* A power of two. */
  int64_t *index;   /* A hash table of shot numbers by name, with 2 * capacity buckets. */

  /* The labeling state machine. */
  enum pass pass;
  int64_t leaves;
  int64_t backs_counted;
};

static void *allocated(void *memory) {
  if (!memory) abort();
  return memory;
}

/* The register */

/* FNV-1a. */
static uint64_t hash(const char *image) {
  uint64_t sum = UINT64_C(0xcbf29ce484222325);
  for (; *image; image++) sum = (sum ^ (unsigned char)*image) * UINT64_C(0x100000001b3);
  return sum;
}

/* Returns the bucket that holds this name, or the empty one where it belongs. */
static int64_t *bucket(const struct capture *cap, const char *image) {
  uint64_t mask = 2 * (uint64_t)cap->capacity - 1;
  uint64_t at = hash(image) & mask;
  while (cap->index[at] != CAP_NO_SHOT && strcmp(cap->entries[cap->index[at]].image, image) != 0)
    at = (at + 1) & mask;
  return &cap->index[at];
}

static void reserve(struct capture *cap, int64_t capacity) {
  int64_t i;
  cap->capacity = capacity;
  cap->entries = allocated(realloc(cap->entries, capacity * sizeof *cap->entries));
  cap->index = allocated(realloc(cap->index, 2 * capacity * sizeof *cap->index));
  for (i = 0; i < 2 * capacity; i++) cap->index[i] = CAP_NO_SHOT;
  for (i = 0; i < cap->shot_count; i++) *bucket(cap, cap->entries[i].image) = i;
}

/* Adds an entry with no label yet. */
static int64_t add_entry(struct capture *cap, const char *image) {
  struct cap_entry entry = {0};
  if (cap_find(cap, image) != CAP_NO_SHOT) return CAP_NO_SHOT;
  if (cap->shot_count == cap->capacity) reserve(cap, 2 * cap->capacity);

  entry.image = strcpy(allocated(malloc(strlen(image) + 1)), image);
  cap->entries[cap->shot_count] = entry;
  *bucket(cap, image) = cap->shot_count;
  return cap->shot_count++;
}

struct capture *cap_open(void) {
  struct capture *cap = allocated(calloc(1, sizeof *cap));
  cap->pass = FRONTS;
  reserve(cap, 64);
  return cap;
}

void cap_close(struct capture *cap) {
  int64_t i;
  for (i = 0; i < cap->shot_count; i++) free(cap->entries[i].image);
  free(cap->entries);
  free(cap->index);
  free(cap);
}

int64_t cap_find(const struct capture *cap, const char *image) { return *bucket(cap, image); }

int64_t cap_shot_count(const struct capture *cap) { return cap->shot_count; }

const struct cap_entry *cap_entry(const struct capture *cap, int64_t shot) {
  return &cap->entries[shot];
}

/* The labeling state machine */

/* Counts one more leaf, and returns its number. */
static int64_t count_leaf(struct capture *cap) {
  return cap->pass == FRONTS ? ++cap->leaves : cap->leaves - cap->backs_counted++;
}

int64_t cap_shoot(struct capture *cap, const char *image) {
  int64_t shot = add_entry(cap, image);
  if (shot == CAP_NO_SHOT) return CAP_NO_SHOT;

  cap->entries[shot].leaf = count_leaf(cap);
  cap->entries[shot].is_back = cap->pass == BACKS;
  return shot;
}

int64_t cap_redo(struct capture *cap, const char *image) {
  int64_t shot;
  if (cap->shot_count == 0) return cap_shoot(cap, image);

  shot = add_entry(cap, image);
  if (shot == CAP_NO_SHOT) return CAP_NO_SHOT;

  cap->entries[shot].leaf = cap->entries[shot - 1].leaf;
  cap->entries[shot].is_back = cap->entries[shot - 1].is_back;
  cap->entries[shot - 1].is_replaced = 1;
  return shot;
}

void cap_skip(struct capture *cap) { count_leaf(cap); }

void cap_turn(struct capture *cap) { cap->pass = BACKS; }

void cap_set_count(struct capture *cap, int64_t leaves) {
  if (cap->pass == BACKS) cap->leaves = leaves;
}
