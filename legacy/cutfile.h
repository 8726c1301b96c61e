/* The workshop's older writer and decoder of cutting files.
 *
 * Positions count steps of 0.01 mm, from 0 to CUT_MAX_POSITION. A file is the four bytes "JALI",
 * and then these records:
 *
 *   dx dy              move by two signed bytes, each from -127 to 127
 *   0x80 'S' xxx yyy   start an outline: travel to x,y (24 bits each, big-endian), lower the cutter
 *   0x80 'U'           raise the cutter, so that the moves that follow leave the wood uncut
 *   0x80 'D'           lower it again
 *   0x80 'E'           end the outline, and raise the cutter
 *   0x80 'Z'           end the file
 *
 * Moves, 'U' and 'D' belong inside an outline. Nothing in the format makes an outline close.
 */
#ifndef CUTFILE_H
#define CUTFILE_H

#include <stdbool.h>
#include <stddef.h>
#include <stdint.h>

#define CUT_MAX_POSITION 0xffffff
#define CUT_MAX_MOVE 127

typedef struct { int32_t x, y; } cut_point;

/* Where the writer sends its bytes. */
typedef struct {
  void (*put)(void *context, uint8_t byte);
  void *context;
} cut_sink;

void cut_write_header(cut_sink sink);

/* Writes an outline that's cut all the way round. It needs a corner, and all must be in range. */
void cut_write_outline(cut_sink sink, const cut_point *corners, size_t count);

void cut_write_footer(cut_sink sink);

/* What the decoder calls as it follows the cutter. */
typedef struct {
  void (*start)(void *context, cut_point at);
  void (*move)(void *context, cut_point to, bool is_cutting);
  void (*end)(void *context);
  void *context;
} cut_listener;

/* Returns NULL for a whole, valid file. Otherwise it returns what's wrong, and sets *offset to
 * where the faulty record begins. */
const char *cut_decode(const uint8_t *file, size_t size, cut_listener listener, size_t *offset);

#endif
