// Answers the port in legacy.stet, by calling the older module in legacy/.
// files: legacy
// cc: -Ilegacy legacy/cutfile.c
#include "cutfile.h"
#include "stet.h"

static void put_byte(void *file, uint8_t byte) { stet_append((Bytes *)file, &byte, 1); }

static Bytes legacy_encode(PointListList outlines) {
  Bytes file = {0};
  cut_sink sink = {put_byte, &file};
  cut_write_header(sink);
  for (size_t i = 0; i < outlines.size; i++) {
    PointList outline = outlines.data[i];
    cut_point *corners = stet_allocate(outline.size * sizeof *corners);
    for (size_t j = 0; j < outline.size; j++) {
      corners[j] = (cut_point){(int32_t)outline.data[j].x, (int32_t)outline.data[j].y};
    }
    cut_write_outline(sink, corners, outline.size);
  }
  cut_write_footer(sink);
  return file;
}

typedef struct {
  TrackList finished;
  Track current;
} Recording;

static void on_start(void *context, cut_point at) {
  Recording *recording = context;
  recording->current = (Track){.start = {at.x, at.y}};
}

static void on_move(void *context, cut_point to, bool is_cutting) {
  Recording *recording = context;
  stet_push(&recording->current.strokes, (Stroke){{to.x, to.y}, is_cutting});
}

static void on_end(void *context) {
  Recording *recording = context;
  stet_push(&recording->finished, recording->current);
}

static StetOutcome legacy_decode(Bytes file, StetOutcome ok(TrackList result)) {
  Recording recording = {0};
  cut_listener listener = {on_start, on_move, on_end, &recording};
  size_t offset;
  const char *reason = cut_decode(file.data, file.size, listener, &offset);
  if (reason) return fail_with_Damaged((Damaged){(int64_t)offset, stet_string(reason)});
  return ok(recording.finished);
}
