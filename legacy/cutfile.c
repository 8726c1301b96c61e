#include "cutfile.h"

#include <stdlib.h>
#include <string.h>

#define ESCAPE 0x80

static const uint8_t magic[4] = {'J', 'A', 'L', 'I'};

static void put_command(cut_sink sink, uint8_t command) {
  sink.put(sink.context, ESCAPE);
  sink.put(sink.context, command);
}

static void put_position(cut_sink sink, int32_t position) {
  for (int shift = 16; shift >= 0; shift -= 8) sink.put(sink.context, (uint8_t)(position >> shift));
}

/* The position done/count of the way from one to another, to the nearest step. Halves round up. */
static int32_t part_way(int64_t from, int64_t to, int64_t done, int64_t count) {
  return (int32_t)((2 * (from * (count - done) + to * done) + count) / (2 * count));
}

/* Each move aims at a point on the true edge, so rounding errors don't add up. */
static void put_edge(cut_sink sink, cut_point from, cut_point to) {
  int32_t width = abs(to.x - from.x), height = abs(to.y - from.y);
  int32_t count = ((width > height ? width : height) + CUT_MAX_MOVE - 1) / CUT_MAX_MOVE;
  cut_point at = from;
  for (int32_t done = 1; done <= count; done++) {
    cut_point next = {part_way(from.x, to.x, done, count), part_way(from.y, to.y, done, count)};
    sink.put(sink.context, (uint8_t)(next.x - at.x));
    sink.put(sink.context, (uint8_t)(next.y - at.y));
    at = next;
  }
}

void cut_write_header(cut_sink sink) {
  for (size_t i = 0; i < sizeof magic; i++) sink.put(sink.context, magic[i]);
}

void cut_write_outline(cut_sink sink, const cut_point *corners, size_t count) {
  put_command(sink, 'S');
  put_position(sink, corners[0].x);
  put_position(sink, corners[0].y);
  for (size_t i = 0; i < count; i++) put_edge(sink, corners[i], corners[(i + 1) % count]);
  put_command(sink, 'E');
}

void cut_write_footer(cut_sink sink) { put_command(sink, 'Z'); }

static int32_t read_position(const uint8_t *bytes) {
  return bytes[0] << 16 | bytes[1] << 8 | bytes[2];
}

static int32_t read_move(uint8_t byte) { return byte < 0x80 ? byte : byte - 0x100; }

static bool is_in_range(int32_t position) { return 0 <= position && position <= CUT_MAX_POSITION; }

const char *cut_decode(const uint8_t *file, size_t size, cut_listener listener, size_t *offset) {
  *offset = 0;
  if (size < sizeof magic || memcmp(file, magic, sizeof magic) != 0) return "not a cutting file";

  cut_point at = {0, 0};
  bool is_in_outline = false, is_cutting = false;
  for (*offset = sizeof magic; size - *offset >= 2; *offset += 2) {
    const uint8_t *record = file + *offset;
    if (record[0] != ESCAPE) {
      if (!is_in_outline) return "a move outside an outline";
      if (record[1] == ESCAPE) return "a move that's too long";
      at.x += read_move(record[0]);
      at.y += read_move(record[1]);
      if (!is_in_range(at.x) || !is_in_range(at.y)) return "a move out of range";
      listener.move(listener.context, at, is_cutting);
      continue;
    }

    switch (record[1]) {
      case 'S':
        if (is_in_outline) return "an outline that doesn't end";
        if (size - *offset < 8) return "the file is cut short";
        at = (cut_point){read_position(record + 2), read_position(record + 5)};
        is_in_outline = is_cutting = true;
        listener.start(listener.context, at);
        *offset += 6;
        break;
      case 'U':
      case 'D':
        if (!is_in_outline) return "a command outside an outline";
        is_cutting = record[1] == 'D';
        break;
      case 'E':
        if (!is_in_outline) return "a command outside an outline";
        is_in_outline = false;
        listener.end(listener.context);
        break;
      case 'Z':
        if (is_in_outline) return "an outline that doesn't end";
        return size - *offset == 2 ? NULL : "bytes after the end";
      default:
        return "an unknown command";
    }
  }
  return "the file is cut short";
}
