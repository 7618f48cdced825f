// Link this into a host to ration the library's memory, and to report any that's kept at the end.
// MAX_BYTES, in the environment, is how much the library may hold at once, and MAX_REQUESTS is how
// many times it may ask.
#include <stdio.h>
#include <stdlib.h>
#include <string.h>

#include "cues.h"

typedef union {
  size_t size;
  max_align_t alignment;
} Header;

static size_t held, max_bytes, requests_left;

static void *resize(void *block, size_t size) {
  Header *header = block ? (Header *)block - 1 : NULL;
  size_t others = held - (header ? header->size : 0);
  if (requests_left == 0 || size > max_bytes - others) return NULL;
  requests_left--;
  header = realloc(header, sizeof *header + size);
  if (!header) return NULL;
  header->size = size;
  held = others + size;
  return header + 1;
}

static void *allocate(size_t size) { return resize(NULL, size); }

static void *allocate_zeros(size_t size) {
  void *block = allocate(size);
  return block ? memset(block, 0, size) : NULL;
}

static void release(void *block) {
  if (!block) return;
  Header *header = (Header *)block - 1;
  held -= header->size;
  free(header);
}

static size_t limit(const char *name) {
  const char *value = getenv(name);
  return value ? strtoull(value, NULL, 10) : SIZE_MAX;
}

__attribute__((constructor)) static void start(void) {
  static const cues_Allocator METER = {allocate, allocate_zeros, resize, release};
  max_bytes = limit("MAX_BYTES");
  requests_left = limit("MAX_REQUESTS");
  cues_use_allocator(&METER);
}

__attribute__((destructor)) static void report(void) {
  if (held > 0) fprintf(stderr, "the library still holds %zu bytes\n", held);
}
