/* The capture module of the lab's camera stand. It keeps a register of shots, and labels each one
 * from a counter that goes up for the fronts, and down again for the backs.
 *
 * A capture must not be changed by one thread while another uses it. Running out of memory aborts.
 */
#ifndef CAPTURE_H
#define CAPTURE_H

#include <stdint.h>

#define CAP_NO_SHOT (-1)

struct capture;

struct cap_entry {
  char *image;
  int64_t leaf;
  int is_back;
  int is_replaced;
};

struct capture *cap_open(void);
void cap_close(struct capture *cap);

/* These add a shot to the register and return its number, counting from 0. If the image's name is
 * taken, they change nothing and return CAP_NO_SHOT.
 *
 * cap_shoot labels the shot as the next leaf. cap_redo gives it the label of the shot before it,
 * which it replaces. As the first shot of all, it's the same as cap_shoot.
 */
int64_t cap_shoot(struct capture *cap, const char *image);
int64_t cap_redo(struct capture *cap, const char *image);

/* Moves the counter past a leaf. */
void cap_skip(struct capture *cap);

/* Starts on the backs, counting down from the last front. */
void cap_turn(struct capture *cap);

/* Corrects the number of leaves that the backs count down from. Shots that were already taken keep
 * their labels. Before the turn it does nothing, since the fronts are still being counted.
 */
void cap_set_count(struct capture *cap, int64_t leaves);

/* Returns the number of the shot with this name, or CAP_NO_SHOT. */
int64_t cap_find(const struct capture *cap, const char *image);

int64_t cap_shot_count(const struct capture *cap);

/* The entry is valid until the next shot is added. */
const struct cap_entry *cap_entry(const struct capture *cap, int64_t shot);

#endif
