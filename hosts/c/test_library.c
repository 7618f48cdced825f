// Tests what C sees of the library, and converts a very large show.
#include <stdio.h>
#include <stdlib.h>
#include <string.h>

#include "cues.h"

#define EXPECT(condition) \
  ((condition) ? (void)0 : (fprintf(stderr, "%s:%d: failed: %s\n", __FILE__, __LINE__, #condition), exit(1)))

enum { CHANNELS = 32768, CUES = 1000, MOVES_PER_CUE = 20 };

static const cues_Desk SCENE_DESK = {.storage = cues_Storage_scenes, .overlap = cues_Overlap_highest, .channels = CHANNELS};
static const cues_Desk CHANGE_DESK = {.storage = cues_Storage_changes, .overlap = cues_Overlap_latest, .channels = CHANNELS};
static const cues_Excerpt WHOLE_SHOW = {0};

static cues_Bytes bytes_of(const char *data, size_t size) { return (cues_Bytes){(const uint8_t *)data, size}; }
static cues_Bytes string(const char *text) { return bytes_of(text, strlen(text)); }

// A file that's being written in memory.
typedef struct {
  FILE *file;
  char *text;
  size_t size;
} Draft;

static FILE *begin_draft(Draft *draft) {
  draft->file = open_memstream(&draft->text, &draft->size);
  EXPECT(draft->file);
  return draft->file;
}

// The caller frees the result's data.
static cues_Bytes finish_draft(Draft *draft) {
  EXPECT(fclose(draft->file) == 0);
  return bytes_of(draft->text, draft->size);
}

static bool is_only(cues_SettingList settings, uint32_t channel, uint8_t level) {
  return settings.size == 1 && settings.data[0].first == channel && settings.data[0].last == channel &&
         settings.data[0].level == level;
}

static void test_scenes(void) {
  cues_Bytes text = string("cue 1\n1-2 @ 50\ncue 1.5 fade 2/0.5 \"Dusk\"\n1 @ 0");
  cues_SceneListOrProblem scenes = cues_read_scenes(text, &CHANGE_DESK);
  EXPECT(scenes.kind == cues_SceneListOrProblem_ok && scenes.ok.size == 2);

  const cues_Scene *dusk = &scenes.ok.data[1];
  EXPECT(dusk->heading.number == 1500);
  EXPECT(dusk->heading.fade.is_some && dusk->heading.fade.value.up == 2000 && dusk->heading.fade.value.down == 500);
  EXPECT(dusk->heading.label.size == 4 && memcmp(dusk->heading.label.data, "Dusk", 4) == 0);
  EXPECT(is_only(dusk->stated, 1, 0));
  EXPECT(is_only(dusk->lit, 2, 50));
  cues_drop_SceneList(&scenes.ok);
}

static void test_overlap(const cues_Desk *desk, uint8_t level) {
  cues_SceneListOrProblem scenes = cues_read_scenes(string("cue 1\n7 @ 80\n7 @ 30"), desk);
  EXPECT(scenes.kind == cues_SceneListOrProblem_ok && scenes.ok.size == 1);
  EXPECT(is_only(scenes.ok.data[0].stated, 7, level));
  EXPECT(is_only(scenes.ok.data[0].lit, 7, level));
  cues_drop_SceneList(&scenes.ok);
}

static void test_bytes_that_are_not_text(void) {
  cues_TextOrProblem result = cues_convert(bytes_of("cue 1\n1 @ 5\0\xff", 13), &SCENE_DESK, &CHANGE_DESK, &WHOLE_SHOW);
  EXPECT(result.kind == cues_TextOrProblem_failed && result.failed.kind == cues_Problem_bad_line);
  cues_BadLine bad = result.failed.bad_line;
  EXPECT(bad.line == 2 && bad.column == 6 && bad.fault == cues_Fault_extra_text);
}

static void test_patch_problems(void) {
  cues_Bytes show = string("cue 2.5\n1 @ 50");
  cues_Problem shared = cues_repatch(show, string("1-2 > 9"), &SCENE_DESK, &CHANGE_DESK, &WHOLE_SHOW).failed;
  EXPECT(shared.kind == cues_Problem_two_levels && shared.two_levels.cue == 2500 && shared.two_levels.channel == 9);

  cues_Problem displaced = cues_repatch(show, string("2 > 1"), &SCENE_DESK, &CHANGE_DESK, &WHOLE_SHOW).failed;
  EXPECT(displaced.kind == cues_Problem_displaced_channel && displaced.displaced_channel.channel == 1);

  EXPECT(!cues_check_patch(string("2 > 1"), &SCENE_DESK, &CHANGE_DESK).is_some);
  cues_ProblemOrNone problem = cues_check_patch(string("2 > 1\n3, 2 > cut"), &SCENE_DESK, &CHANGE_DESK);
  EXPECT(problem.is_some && problem.value.kind == cues_Problem_bad_patch_line);
  cues_BadLine bad = problem.value.bad_patch_line;
  EXPECT(bad.line == 2 && bad.column == 4 && bad.fault == cues_Fault_repeated_source);
}

static void test_desk_without_channels(void) {
  cues_Desk blank = {0};
  cues_TextOrProblem result;
  EXPECT(cues_try_convert(NULL, string("cue 1"), &SCENE_DESK, &blank, &WHOLE_SHOW, &result) != cues_RETURNED);
}

// The level of each channel in each cue of the large show, with channel 1 first.
static uint8_t levels[CUES][CHANNELS];

// Makes a show for CHANGE_DESK, and fills in `levels`. Its first cue has a line for every channel.
// The caller frees the result's data.
static cues_Bytes make_large_show(void) {
  Draft draft;
  FILE *file = begin_draft(&draft);
  srand(1);
  for (int cue = 0; cue < CUES; cue++) {
    fprintf(file, "cue %d\n", cue);
    if (cue > 0) memcpy(levels[cue], levels[cue - 1], CHANNELS);
    for (int move = 0; move < (cue == 0 ? CHANNELS : MOVES_PER_CUE); move++) {
      int width = cue == 0 ? 1 : 1 + rand() % 8;
      int start = cue == 0 ? move : rand() % (CHANNELS - width + 1);
      int level = rand() % 4 == 0 ? 0 : rand() % 101;
      fprintf(file, "%d-%d @ %d\n", start + 1, start + width, level);
      memset(&levels[cue][start], level, width);
    }
  }
  return finish_draft(&draft);
}

// Expects a file to have the large show's levels, from cue `first` to the end.
static void expect_levels(cues_Text text, const cues_Desk *desk, size_t first) {
  cues_SceneListOrProblem scenes = cues_read_scenes(bytes_of(text.data, text.size), desk);
  EXPECT(scenes.kind == cues_SceneListOrProblem_ok && scenes.ok.size == CUES - first);
  for (size_t at = 0; at < scenes.ok.size; at++) {
    uint8_t stage[CHANNELS] = {0};
    cues_SettingList lit = scenes.ok.data[at].lit;
    for (const cues_Setting *setting = lit.data; setting < lit.data + lit.size; setting++)
      memset(&stage[setting->first - 1], setting->level, setting->last - setting->first + 1);
    EXPECT(memcmp(stage, levels[first + at], CHANNELS) == 0);
  }
  cues_drop_SceneList(&scenes.ok);
}

static void test_large_show(void) {
  cues_Bytes show = make_large_show();
  cues_TextOrProblem scenes = cues_convert(show, &CHANGE_DESK, &SCENE_DESK, &WHOLE_SHOW);
  EXPECT(scenes.kind == cues_TextOrProblem_ok);
  expect_levels(scenes.ok, &SCENE_DESK, 0);

  cues_Excerpt second_half = {.first = {.is_some = true, .value = CUES / 2 * 1000}};
  cues_TextOrProblem changes = cues_convert(bytes_of(scenes.ok.data, scenes.ok.size), &SCENE_DESK, &CHANGE_DESK, &second_half);
  EXPECT(changes.kind == cues_TextOrProblem_ok);
  expect_levels(changes.ok, &CHANGE_DESK, CUES / 2);

  cues_drop_Text(&changes.ok);
  cues_drop_Text(&scenes.ok);
  free((void *)show.data);
}

// Makes a patch with a line for each channel. The caller frees the result's data.
static cues_Bytes make_patch(const int *sources, const int *targets) {
  Draft draft;
  FILE *file = begin_draft(&draft);
  for (int at = 0; at < CHANNELS; at++) fprintf(file, "%d > %d\n", sources[at], targets[at]);
  return finish_draft(&draft);
}

static void test_large_patch(void) {
  cues_Bytes show = make_large_show();
  static int in_order[CHANNELS], shuffled[CHANNELS];
  for (int at = 0; at < CHANNELS; at++) {
    int other = rand() % (at + 1);
    shuffled[at] = shuffled[other];
    shuffled[other] = in_order[at] = at + 1;
  }

  cues_Bytes there = make_patch(in_order, shuffled), back = make_patch(shuffled, in_order);
  cues_TextOrProblem moved = cues_repatch(show, there, &CHANGE_DESK, &CHANGE_DESK, &WHOLE_SHOW);
  EXPECT(moved.kind == cues_TextOrProblem_ok);
  cues_TextOrProblem restored = cues_repatch(bytes_of(moved.ok.data, moved.ok.size), back, &CHANGE_DESK, &CHANGE_DESK, &WHOLE_SHOW);
  EXPECT(restored.kind == cues_TextOrProblem_ok);
  expect_levels(restored.ok, &CHANGE_DESK, 0);

  cues_drop_Text(&restored.ok);
  cues_drop_Text(&moved.ok);
  free((void *)back.data);
  free((void *)there.data);
  free((void *)show.data);
}

// Makes a show whose groups share out all the channels, `run` at a time, and list them one by one.
// Each cue has `lines` lines at one level, and each line names every group `repeats` times. The
// caller frees the result's data.
static cues_Bytes make_group_show(int groups, int run, int cues, int lines, int repeats) {
  Draft draft;
  FILE *file = begin_draft(&draft);
  for (int group = 0; group < groups; group++) {
    fprintf(file, "group wash%d = %d", group, group * run + 1);
    for (int at = group * run + 1; at < CHANNELS; at++)
      if (at / run % groups == group) fprintf(file, ",%d", at + 1);
    fputc('\n', file);
  }
  for (int cue = 0; cue < cues; cue++) {
    fprintf(file, "cue %d\n", cue);
    for (int line = 0; line < lines; line++) {
      for (int at = 0; at < groups * repeats; at++) fprintf(file, "%swash%d", at ? "," : "", at % groups);
      fprintf(file, " @ %d\n", 1 + cue % 100);
    }
  }
  return finish_draft(&draft);
}

// Expects each cue of such a show to light every channel at its level.
static void expect_washes(cues_Heap *heap, cues_Bytes show, size_t cues, const cues_Desk *desk) {
  cues_SceneListOrProblem scenes;
  EXPECT(cues_try_read_scenes(heap, show, desk, &scenes) == cues_RETURNED);
  EXPECT(scenes.kind == cues_SceneListOrProblem_ok && scenes.ok.size == cues);
  for (size_t at = 0; at < cues; at++) {
    cues_SettingList lit = scenes.ok.data[at].lit;
    EXPECT(lit.size == 1 && lit.data[0].first == 1 && lit.data[0].last == CHANNELS && lit.data[0].level == 1 + at % 100);
  }
}

// Such a show's scenes are one range each, so its file's size is all that should decide the memory.
static void expect_little_memory(cues_Bytes show, size_t cues, const cues_Desk *source, const cues_Desk *target) {
  cues_Heap heap = {.limit = 50 * show.size};
  cues_TextOrProblem converted;
  EXPECT(cues_try_convert(&heap, show, source, target, &WHOLE_SHOW, &converted) == cues_RETURNED);
  EXPECT(converted.kind == cues_TextOrProblem_ok);

  expect_washes(&heap, bytes_of(converted.ok.data, converted.ok.size), cues, target);
  expect_washes(&heap, show, cues, source);
  cues_free_heap(&heap);
}

static void test_long_show_with_large_groups(void) {
  cues_Bytes show = make_group_show(16, CHANNELS / 16, 2000, 1, 1);
  expect_little_memory(show, 2000, &CHANGE_DESK, &SCENE_DESK);
  free((void *)show.data);
}

// A group may be one block or scattered, and be named in many cues, on many lines or often on one.
static void test_any_use_of_groups(void) {
  srand(2);
  for (int draw = 0; draw < 18; draw++) {
    int groups = 2 + rand() % 15;
    int runs[] = {1, 2 + rand() % 8, CHANNELS / groups};
    int counts[] = {1 + rand() % 2, 1 + rand() % 2, 1 + rand() % 2};
    counts[draw / 3 % 3] = 100 + rand() % 100;

    cues_Bytes show = make_group_show(groups, runs[draw % 3], counts[0], counts[1], counts[2]);
    if (draw % 2) expect_little_memory(show, counts[0], &CHANGE_DESK, &SCENE_DESK);
    else expect_little_memory(show, counts[0], &SCENE_DESK, &CHANGE_DESK);
    free((void *)show.data);
  }
}

int main(void) {
  test_scenes();
  test_overlap(&SCENE_DESK, 80);
  test_overlap(&CHANGE_DESK, 30);
  test_bytes_that_are_not_text();
  test_patch_problems();
  test_desk_without_channels();
  test_large_show();
  test_large_patch();
  test_long_show_with_large_groups();
  test_any_use_of_groups();
  return 0;
}
