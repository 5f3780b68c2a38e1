// The state of Peterson's lock. The tests make variants of that exercise.
#ifndef PETERSON_H
#define PETERSON_H

enum { RAISE, GIVE_WAY, TEST_FLAG, TEST_TURN, ENTER, LEAVE, LOWER, DONE };

// Every field is an int, so there's no padding.
typedef struct {
  int flag[2], turn, inside;
  int line[2];
} Lock;

#endif
