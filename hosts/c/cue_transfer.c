// Converts a cue file from one desk to another, and prints the result, or else the channels that have
// no place. This program keeps the files and the desks' profiles, and the library does the rest.
//
// Each call of the library that allocates gets a heap of its own, which holds its result. A plain call
// would abort the process if memory ran out, and a cues_try_ call with no heap would keep what it had
// taken.
#include <errno.h>
#include <stdarg.h>
#include <stdio.h>
#include <stdlib.h>
#include <string.h>
#include <sys/stat.h>

#include "cues.h"

enum { REFUSED = 1, BAD_USAGE = 2 };

static const char USAGE[] =
    "usage: cue-transfer [--patch FILE] [--unplaced] PROFILES SOURCE TARGET FILE [FIRST_CUE [LAST_CUE]]";
static const char BLANKS[] = " \t";
static const char BYTE_ORDER_MARK[] = "\xEF\xBB\xBF";

__attribute__((noreturn, format(printf, 2, 3))) static void quit(int status, const char *format, ...) {
  va_list arguments;
  va_start(arguments, format);
  vfprintf(stderr, format, arguments);
  va_end(arguments);
  fputc('\n', stderr);
  exit(status);
}

// Call this once for each file, since it may be a pipe. The caller frees the result's data.
static cues_Bytes read_file(const char *path) {
  FILE *file = fopen(path, "rb");
  if (!file) quit(REFUSED, "%s: %s", path, strerror(errno));
  uint8_t *data = NULL;
  size_t size = 0;
  for (size_t capacity = 4096;; capacity *= 2) {
    data = realloc(data, capacity);
    if (!data) quit(REFUSED, "%s: out of memory", path);
    size += fread(data + size, 1, capacity - size, file);
    if (size < capacity) break;
  }
  if (ferror(file)) quit(REFUSED, "%s: %s", path, strerror(errno));
  fclose(file);
  return (cues_Bytes){data, size};
}

// It opens neither, since a named pipe would wait for a writer. A path that can't be reached is left
// for read_file to report.
static bool is_same_pipe(const char *path, const char *other_path) {
  struct stat file, other;
  return stat(path, &file) == 0 && stat(other_path, &other) == 0 && S_ISFIFO(file.st_mode) &&
         file.st_dev == other.st_dev && file.st_ino == other.st_ino;
}

// The first file would take all that's in the pipe, and the second would pass for an empty one.
// `patch` is NULL if there's none.
static void refuse_shared_pipe(const char *profiles, const char *patch, const char *show) {
  const struct { const char *role, *path; } files[] = {{"profiles", profiles}, {"patch", patch}, {"show", show}};
  for (size_t later = 1; later < sizeof files / sizeof *files; later++)
    for (size_t at = 0; at < later; at++)
      if (files[at].path && files[later].path && is_same_pipe(files[at].path, files[later].path))
        quit(BAD_USAGE, "one pipe can't be read twice: %s is the %s, and %s is the %s", files[at].path,
             files[at].role, files[later].path, files[later].role);
}

// Takes `prefix` off the front of `text`, if it's there.
static bool skip(cues_Bytes *text, const char *prefix) {
  size_t size = strlen(prefix);
  if (text->size < size || memcmp(text->data, prefix, size) != 0) return false;
  text->data += size;
  text->size -= size;
  return true;
}

// Takes a line off the front of `text`, and copies it to `line` as a string. Lines end as in a cue file.
static void take_line(cues_Bytes *text, char *line) {
  while (text->size > 0 && !skip(text, "\r\n") && !skip(text, "\n") && !skip(text, "\r")) {
    *line++ = (char)*text->data++;
    text->size--;
  }
  *line = '\0';
}

// Reads what follows a desk's name, in the line that strtok is splitting.
static bool parse_profile(cues_Desk *desk) {
  const char *storage = strtok(NULL, BLANKS);
  const char *overlap = strtok(NULL, BLANKS);
  const char *channels = strtok(NULL, BLANKS);
  if (!channels || strtok(NULL, BLANKS)) return false;

  if (strcmp(storage, "scenes") == 0) desk->storage = cues_Storage_scenes;
  else if (strcmp(storage, "changes") == 0) desk->storage = cues_Storage_changes;
  else return false;

  if (strcmp(overlap, "highest") == 0) desk->overlap = cues_Overlap_highest;
  else if (strcmp(overlap, "latest") == 0) desk->overlap = cues_Overlap_latest;
  else return false;

  char *end;
  long long count = strtoll(channels, &end, 10);
  if (*end || count < 1 || count > UINT32_MAX) return false;
  desk->channels = (uint32_t)count;
  return true;
}

static cues_Desk find_desk(const char *path, cues_Bytes profiles, const char *name) {
  // A zero byte would hide the rest of its line.
  if (memchr(profiles.data, 0, profiles.size)) quit(REFUSED, "%s: expected plain text, with no zero bytes", path);
  skip(&profiles, BYTE_ORDER_MARK);

  cues_Desk desk = {0};
  bool is_found = false;
  char *line = malloc(profiles.size + 1);
  if (!line) quit(REFUSED, "%s: out of memory", path);
  for (long number = 1; profiles.size > 0; number++) {
    take_line(&profiles, line);
    line[strcspn(line, "#")] = '\0';
    const char *word = strtok(line, BLANKS);
    if (!word || strcmp(word, name) != 0) continue;
    if (is_found) quit(REFUSED, "%s: line %ld: %s already has a profile", path, number, name);
    if (!parse_profile(&desk))
      quit(REFUSED, "%s: line %ld: expected NAME scenes|changes highest|latest CHANNELS", path, number);
    is_found = true;
  }
  free(line);
  if (!is_found) quit(REFUSED, "%s: no desk is named %s", path, name);
  return desk;
}

static cues_Decimal3OrNone cue_argument(const char *text) {
  cues_Decimal3OrNone number = cues_parse_cue_number((cues_Bytes){(const uint8_t *)text, strlen(text)});
  if (!number.is_some) quit(BAD_USAGE, "%s isn't a cue number", text);
  return number;
}

typedef struct {
  const char *patch_path;  // NULL if there's no patch
  bool lists_unplaced;
  const char *profiles_path, *source_name, *target_name, *show_path;
  cues_Excerpt excerpt;
} Arguments;

static Arguments parse_arguments(int argc, char **argv) {
  Arguments arguments = {0};
  int at = 1;
  for (; at < argc && strncmp(argv[at], "--", 2) == 0; at++) {
    if (strcmp(argv[at], "--patch") == 0 && !arguments.patch_path && at + 1 < argc) arguments.patch_path = argv[++at];
    else if (strcmp(argv[at], "--unplaced") == 0 && !arguments.lists_unplaced) arguments.lists_unplaced = true;
    else quit(BAD_USAGE, "%s", USAGE);
  }

  if (argc - at < 4 || argc - at > 6) quit(BAD_USAGE, "%s", USAGE);
  arguments.profiles_path = argv[at++];
  arguments.source_name = argv[at++];
  arguments.target_name = argv[at++];
  arguments.show_path = argv[at++];
  if (at < argc) arguments.excerpt.first = cue_argument(argv[at++]);
  if (at < argc) arguments.excerpt.last = cue_argument(argv[at++]);
  return arguments;
}

// If the call didn't return, this frees its heap and quits, saying why.
static void expect_returned(const char *path, cues_Heap *heap, cues_TryStatus status) {
  if (status == cues_RETURNED) return;
  cues_free_heap(heap);
  quit(REFUSED, "%s: %s", path, cues_stopped());
}

__attribute__((noreturn)) static void refuse(const char *path, const cues_Problem *problem) {
  cues_Heap heap = {0};
  cues_Text message;
  expect_returned(path, &heap, cues_try_Problem_message(&heap, problem, &message));
  fprintf(stderr, "%s: %.*s\n", path, (int)message.size, message.data);
  cues_free_heap(&heap);
  exit(REFUSED);
}

// Refuses a bad patch now, since the show may be missing, or a pipe that's slow to end. The caller
// frees the result's data.
static cues_Bytes read_patch(const char *path, const cues_Desk *source, const cues_Desk *target) {
  cues_Bytes patch = read_file(path);
  cues_Heap heap = {0};
  cues_ProblemOrNone problem;
  expect_returned(path, &heap, cues_try_check_patch(&heap, patch, source, target, &problem));
  cues_free_heap(&heap);  // A Problem owns no memory, so it outlasts this.
  if (problem.is_some) refuse(path, &problem.value);
  return patch;
}

int main(int argc, char **argv) {
  Arguments arguments = parse_arguments(argc, argv);
  refuse_shared_pipe(arguments.profiles_path, arguments.patch_path, arguments.show_path);

  cues_Bytes profiles = read_file(arguments.profiles_path);
  cues_Desk source = find_desk(arguments.profiles_path, profiles, arguments.source_name);
  cues_Desk target = find_desk(arguments.profiles_path, profiles, arguments.target_name);
  free((void *)profiles.data);

  cues_Bytes patch = {0};
  if (arguments.patch_path) patch = read_patch(arguments.patch_path, &source, &target);

  const char *path = arguments.show_path;
  cues_Bytes text = read_file(path);

  cues_Heap heap = {0};
  cues_TextOrProblem result;
  cues_TryStatus status = arguments.lists_unplaced
                              ? cues_try_list_unplaced(&heap, text, patch, &source, &target, &arguments.excerpt, &result)
                              : cues_try_repatch(&heap, text, patch, &source, &target, &arguments.excerpt, &result);
  expect_returned(path, &heap, status);
  free((void *)text.data);
  free((void *)patch.data);
  if (result.kind == cues_TextOrProblem_failed) {
    cues_free_heap(&heap);
    refuse(path, &result.failed);
  }

  if (result.ok.size > 0) {
    fwrite(result.ok.data, 1, result.ok.size, stdout);
    if (arguments.lists_unplaced) putchar('\n');
  }
  if (fflush(stdout) != 0 || ferror(stdout)) quit(REFUSED, "can't write the cues: %s", strerror(errno));
  cues_free_heap(&heap);
  return 0;
}
