// A small field program. It reads positions from standard input, in place of a receiver, and prints
// each segment as it settles.
#include "boundary.h"

#include <errno.h>
#include <inttypes.h>
#include <stdio.h>
#include <stdlib.h>
#include <string.h>
#include <unistd.h>

static _Noreturn void usage(void) {
  fputs("usage: simplify [-t tolerance] [-r pause radius] [-n pause positions]\n"
        "                [-l retrace length] [-w retrace width] [-b burst length]\n"
        "                [-j jump distance] [-s] LANDMARKS < POSITIONS\n", stderr);
  exit(2);
}

static _Noreturn void fail_with_errno(const char *what) {
  perror(what);
  exit(1);
}

static void print_problem(const boundary_Problem *problem) {
  boundary_Text message = boundary_Problem_message(problem);
  fprintf(stderr, "%.*s\n", (int)message.size, message.data);
  boundary_drop_Text(&message);
}

static bool parse_number(const char *word, int64_t *number) {
  if (!word) return false;
  char *end;
  errno = 0;
  *number = strtoll(word, &end, 10);
  return errno == 0 && end != word && *end == '\0';
}

typedef struct {
  FILE *file;
  const char *name;
  size_t line_number;
  char *line;
  size_t capacity;
  bool has_failed;  // Some of it was unreadable or refused, and a message has said so.
} Input;

typedef struct { int64_t x, y; bool is_monument; } Row;

// Reads the next line of the form "X Y" or "X Y monument". Returns false when there are no more.
static bool read_row(Input *input, Row *row) {
  const char *blank = " \t\r\n";
  for (ssize_t size; (size = getline(&input->line, &input->capacity, input->file)) >= 0;) {
    if (ferror(input->file)) break;  // The line may have lost its end.

    input->line_number++;
    bool is_text = !memchr(input->line, '\0', size);
    const char *x = strtok(input->line, blank);
    if (is_text && (!x || x[0] == '#')) continue;

    const char *y = strtok(NULL, blank), *mark = strtok(NULL, blank);
    row->is_monument = mark != NULL;
    bool is_mark_valid = !mark || (strcmp(mark, "monument") == 0 && !strtok(NULL, blank));
    if (is_text && parse_number(x, &row->x) && parse_number(y, &row->y) && is_mark_valid) return true;

    fprintf(stderr, "%s:%zu: expected X Y [monument], in whole numbers\n", input->name, input->line_number);
    input->has_failed = true;
  }

  if (!feof(input->file)) {
    perror(input->name);
    input->has_failed = true;
  }
  free(input->line);
  return false;
}

static boundary_Walk begin_walk(const boundary_Settings *settings, const char *landmarks_path) {
  Input input = {.file = fopen(landmarks_path, "r"), .name = landmarks_path};
  if (!input.file) fail_with_errno(landmarks_path);

  boundary_Landmark *landmarks = NULL;
  size_t count = 0, capacity = 0;
  for (Row row; read_row(&input, &row);) {
    if (count == capacity) {
      capacity = capacity * 2 + 16;
      landmarks = realloc(landmarks, capacity * sizeof *landmarks);
      if (!landmarks) fail_with_errno(landmarks_path);
    }
    landmarks[count++] = (boundary_Landmark){.x = row.x, .y = row.y};
  }
  fclose(input.file);
  if (input.has_failed) exit(1);  // A landmark that's missing could end up on the wrong side.

  boundary_WalkOrProblem begun = boundary_Walk_new(settings, (boundary_LandmarkSlice){landmarks, count});
  free(landmarks);
  if (begun.kind == boundary_WalkOrProblem_ok) return begun.ok;
  print_problem(&begun.failed);
  exit(1);
}

static void print_vertex(const boundary_Vertex *vertex) {
  printf("#%" PRId64 " (%" PRId64 ", %" PRId64 ")%s", vertex->number, vertex->point.x, vertex->point.y,
         vertex->is_monument ? " monument" : "");
}

static const char *const reason_names[] = {
    [boundary_Reason_pause] = "pause",
    [boundary_Reason_retracing] = "retracing",
    [boundary_Reason_wild] = "wild",
};

static void print_and_free(boundary_SegmentList segments) {
  for (size_t i = 0; i < segments.size; i++) {
    const boundary_Segment *segment = &segments.data[i];
    print_vertex(&segment->from);
    printf(" -> ");
    print_vertex(&segment->to);
    printf("\n");
    for (size_t j = 0; j < segment->reports.size; j++) {
      const boundary_Report *report = &segment->reports.data[j];
      printf("  %s #%" PRId64 " to #%" PRId64 "\n", reason_names[report->reason], report->first, report->last);
    }
    for (size_t j = 0; j < segment->held.size; j++) {
      const boundary_HeldBurst *burst = &segment->held.data[j];
      printf("  held #%" PRId64 " to #%" PRId64 " by landmark %" PRId64 "\n", burst->first, burst->last,
             burst->landmark);
    }
  }

  if (segments.size > 0 && (fflush(stdout) != 0 || ferror(stdout))) fail_with_errno("stdout");
  boundary_drop_SegmentList(&segments);
}

int main(int argc, char **argv) {
  // These suit a grid in millimeters, and about one position a second.
  boundary_Settings settings = {
      .tolerance = 500,
      .pause_radius = 1500,
      .pause_positions = 8,
      .retrace_length = 15000,
      .retrace_width = 1000,
      .burst_length = 0,
      .jump_distance = 3000,
      .skip_repeats = false,
  };
  for (int option; (option = getopt(argc, argv, "t:r:n:l:w:b:j:s")) != -1;) {
    int64_t *setting;
    switch (option) {
      case 't': setting = &settings.tolerance; break;
      case 'r': setting = &settings.pause_radius; break;
      case 'n': setting = &settings.pause_positions; break;
      case 'l': setting = &settings.retrace_length; break;
      case 'w': setting = &settings.retrace_width; break;
      case 'b': setting = &settings.burst_length; break;
      case 'j': setting = &settings.jump_distance; break;
      case 's': settings.skip_repeats = true; continue;
      default: usage();
    }
    if (!parse_number(optarg, setting)) usage();
  }
  if (optind != argc - 1) usage();

  boundary_Walk walk = begin_walk(&settings, argv[optind]);
  Input input = {.file = stdin, .name = "stdin"};
  for (Row row; read_row(&input, &row);) {
    boundary_SegmentListOrProblem pushed = boundary_Walk_push(&walk, row.x, row.y, row.is_monument);
    if (pushed.kind == boundary_SegmentListOrProblem_ok) {
      print_and_free(pushed.ok);
    } else {
      // One reading off the grid needn't end the day's walk, and a repeat isn't even an error.
      fprintf(stderr, "%s:%zu: ", input.name, input.line_number);
      print_problem(&pushed.failed);
      if (pushed.failed.kind != boundary_Problem_repeated_position) input.has_failed = true;
    }
  }

  print_and_free(boundary_Walk_finish(&walk));
  boundary_drop_Walk(&walk);
  return input.has_failed ? 1 : 0;
}
