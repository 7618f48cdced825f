// A long-running host, which calls the library through the function in README.md's example. It's
// given a show that's too large for its memory, on standard input.
#undef NDEBUG
#include <assert.h>
#include <stdlib.h>

#define main example_main
#include "example.c"
#undef main

static const cues_Desk DESK = {.storage = cues_Storage_changes, .overlap = cues_Overlap_latest, .channels = 32768};

// Returns the converted cues, or NULL if there are none. The caller frees them.
static char *convert(cues_Bytes show, const cues_Excerpt *excerpt) {
  char *text;
  size_t size;
  FILE *out = open_memstream(&text, &size);
  assert(out);
  bool is_ok = write_converted(out, show, &DESK, &DESK, excerpt);
  assert(fclose(out) == 0 && is_ok == (size > 0));
  if (is_ok) return text;
  free(text);
  return NULL;
}

int main(void) {
  static uint8_t data[1 << 20];
  cues_Bytes show = {data, fread(data, 1, sizeof data, stdin)};
  assert(feof(stdin));

  cues_Excerpt first_100 = {.last = {.is_some = true, .value = 100 * 1000}}, whole_show = {0};
  char *before = convert(show, &first_100);
  assert(before && strstr(before, "cue 100\n"));
  assert(!convert(show, &whole_show));
  char *after = convert(show, &first_100);
  assert(after && strcmp(before, after) == 0);

  free(after);
  free(before);
  return 0;
}
