// The C side of capture.stet, which passes each call on to the module in legacy/.
// files: legacy
// cc: -Ilegacy legacy/capture.c
#include "capture.h"
#include "stet.h"

static struct capture *legacy(Capture *self) { return (struct capture *)self; }

static StetOutcome registered(int64_t shot, StetOutcome ok(int64_t result)) {
  return shot == CAP_NO_SHOT ? fail_with_NameTaken((NameTaken){0}) : ok(shot);
}

static Capture *capture_Capture_open(void) { return (Capture *)cap_open(); }

static void capture_free_Capture(Capture *self) { cap_close(legacy(self)); }

static StetOutcome capture_Capture_shoot(Capture *self, Text image, StetOutcome ok(int64_t result)) {
  return registered(cap_shoot(legacy(self), image.data), ok);
}

static StetOutcome capture_Capture_redo(Capture *self, Text image, StetOutcome ok(int64_t result)) {
  return registered(cap_redo(legacy(self), image.data), ok);
}

static void capture_Capture_skip(Capture *self) { cap_skip(legacy(self)); }

static void capture_Capture_turn(Capture *self) { cap_turn(legacy(self)); }

static void capture_Capture_set_count(Capture *self, int64_t leaves) {
  cap_set_count(legacy(self), leaves);
}

static IntOrNone capture_Capture_find(Capture *self, Text image) {
  int64_t shot = cap_find(legacy(self), image.data);
  return (IntOrNone){.is_some = shot != CAP_NO_SHOT, .value = shot};
}

static EntryList capture_Capture_entries(Capture *self) {
  EntryList entries = {0};
  for (int64_t shot = 0; shot < cap_shot_count(legacy(self)); shot++) {
    const struct cap_entry *entry = cap_entry(legacy(self), shot);
    stet_push(&entries, (Entry){
      .image = stet_string(entry->image),
      .leaf = entry->leaf,
      .is_back = entry->is_back,
      .is_replaced = entry->is_replaced,
    });
  }
  return entries;
}
