// Pushes a million positions along each of several routes, including ones that would take hours if
// some step were quadratic. It checks the segments as they come, and prints how long each route took.
#include "boundary.h"

#undef NDEBUG
#include <assert.h>
#include <inttypes.h>
#include <math.h>
#include <stdio.h>
#include <stdlib.h>
#include <time.h>
#include <unistd.h>

enum { position_count = 1000000, max_landmarks = 100000, time_limit_seconds = 120 };

// How a route is pushed. Each group of tests begins from the defaults.
typedef struct {
  boundary_Settings settings;
  int repeats_of_each_position, positions_to_a_finish;
} Setup;

static const Setup defaults = {.settings = {
    .tolerance = 500, .pause_radius = 1500, .pause_positions = 8, .retrace_length = 15000, .retrace_width = 1000}};

static boundary_Vertex route[position_count];
static boundary_Landmark landmarks[max_landmarks];
static size_t landmark_count;
static int64_t wild_count, held_count;

static int64_t noise(int64_t size) {
  static uint64_t state = 1;
  state = state * 6364136223846793005u + 1442695040888963407u;
  return (int64_t)(state >> 33) % (2 * size + 1) - size;
}

static boundary_Vertex near(int64_t x, int64_t y, int64_t size) {
  x += noise(size);
  y += noise(size);
  return (boundary_Vertex){.point = {.x = x, .y = y}};
}

static void add_landmark(boundary_Vertex at) {
  assert(landmark_count < max_landmarks);
  landmarks[landmark_count++] = (boundary_Landmark){.x = at.point.x, .y = at.point.y};
}

// Of each 500 positions, 450 go forward, 20 make a side trip and 30 stand still.
static boundary_Vertex winding_border(int64_t i) {
  int64_t phase = i % 500, meters = i / 500 * 450 + (phase < 450 ? phase : 450);
  int64_t x = (int64_t)(40000 * sin(meters / 70.0) + 300000 * sin(meters / 900.0)), y = meters * 1000;
  if (i % 10 == 0) add_landmark(near(x, y, 20000));
  if (phase >= 450 && phase < 470) x += 1000 * (phase < 460 ? phase - 450 : 470 - phase);
  boundary_Vertex position = near(x, y, 150);
  position.is_monument = i % 2000 == 485;
  return position;
}

static boundary_Vertex straight_between_houses(int64_t i) {
  if (i % 10 == 0) add_landmark(near(i * 700 + (i % 20 ? 5000 : -5000), i * 700, 1000));
  return near(i * 700, i * 700, 100);
}

static boundary_Vertex straight_with_a_side_trip(int64_t i) {
  if (i % 10 == 0 && i > 100) add_landmark(near(i * 1000, 5000, 1000));
  return near(1000 * (i < 20 ? i : i < 40 ? 20 : i - 20), i > 20 && i < 40 ? 1000 * (10 - labs(i - 30)) : 0, 100);
}

// Every post is among the positions, and none of them makes the line turn.
static boundary_Vertex along_a_fence(int64_t i, int64_t east, int64_t north, int64_t offset) {
  int64_t aside = i % 10 == 5 ? 2 * offset : 0;
  if (i % 10 == 8) add_landmark(near(i * east + offset * (north != 0), i * north - offset * (east != 0), 0));
  return near(i * east + aside * (north != 0), i * north - aside * (east != 0), 0);
}

static boundary_Vertex fence_going_east(int64_t i) { return along_a_fence(i, 1000, 0, 100); }
static boundary_Vertex fence_going_south(int64_t i) { return along_a_fence(i, 0, -1000, 100); }
static boundary_Vertex fence_on_the_line(int64_t i) { return along_a_fence(i, -700, 700, 0); }

static boundary_Vertex straight_then_zigzag(int64_t i) { return near(i * 5000, i < 530000 ? 0 : i % 2 * 5000, 0); }

static boundary_Vertex standing_over_a_well(int64_t i) {
  if (i == 0) add_landmark(near(0, 0, 0));
  return near(0, 0, 400);
}

static boundary_Vertex standing_then_away(int64_t i) {
  int64_t away = i - (position_count - 100);
  return near(away > 0 ? away * 100 : 0, 0, 300);
}

static boundary_Vertex standing_to_the_end(int64_t i) { return near(0, i % 2, 300); }

// The stray reading is behind the surveyor who leaves, and within the radius of just some positions.
static boundary_Vertex stray_reading_then_away(int64_t i) {
  return i == 0 ? near(0, 0, 0) : i == position_count / 2 ? near(-1490, 0, 0) : standing_then_away(i);
}

static boundary_Vertex drifting(int64_t i) { return near(i / 100, 0, 300); }

static boundary_Vertex creeping(int64_t i) { return near(i, 0, 0); }

static boundary_Vertex too_shaky_for_a_pause(int64_t i) { return near(i % 2 * 1600, 0, 100); }

// The shaking dies down, and then the surveyor walks on.
static boundary_Vertex shaky_then_away(int64_t i) {
  int64_t left = position_count - 100 - i;
  return left > 0 ? near(i % 2 * (1600 + left / 4000), 0, 20) : near(0, left * 5000, 0);
}

static boundary_Vertex pacing(int64_t i) { return near(1000 * (i % 20 < 10 ? i % 20 : 20 - i % 20), 0, 100); }

static boundary_Vertex standing_then_pacing(int64_t i) { return i < position_count / 2 ? near(0, 0, 400) : pacing(i); }

// Each lap is 12 m north and then down to the southeast, so a box around it would be too long.
static boundary_Vertex pacing_a_hook(int64_t i) {
  int64_t along = 22 - labs(i % 44 - 22), turned = along > 12 ? along - 12 : 0;
  return near(1100 * turned, 1000 * (along - turned) - 800 * turned, 100);
}

// The first trip is only just long, and each lap from its foot gives it another turn.
static boundary_Vertex long_trip_then_pacing(int64_t i) {
  return i < 32 ? near(0, 970 * (16 - labs(i - 16)), 0) : pacing(i - 32);
}

// Each trip is only just short, and is measured from its junction.
static boundary_Vertex trips_at_the_limit(int64_t i) {
  int64_t phase = i % 40;
  return near(1000 * (i / 40 * 10 + (phase < 10 ? phase : 10)), phase < 10 ? 0 : 1000 * (15 - labs(phase - 25)), 0);
}

static boundary_Vertex circling_a_house(int64_t i) {
  if (i == 0) add_landmark(near(0, 0, 0));
  return near((int64_t)(5000 * cos(i / 5.0)), (int64_t)(5000 * sin(i / 5.0)), 100);
}

// Of each 100 positions, the given number are 40 m off to the north.
static boundary_Vertex under_trees(int64_t i, int64_t lifted) {
  if (i % 10 == 0) add_landmark(near(i * 1000, -5000, 1000));
  return near(i * 1000, i % 100 >= 50 && i % 100 < 50 + lifted ? 40000 : 0, 100);
}

static boundary_Vertex longest_bursts(int64_t i) { return under_trees(i, 30); }
static boundary_Vertex runs_just_too_long(int64_t i) { return under_trees(i, 31); }

// Every other position is a burst, and a landmark holds one in five of those.
static boundary_Vertex bursts_among_wells(int64_t i) {
  if (i % 10 == 1) add_landmark(near(i * 1000, 20000, 0));
  return near(i * 1000, i % 2 * 40000, 0);
}

static double distance_to_segment(boundary_Point p, boundary_Point a, boundary_Point b) {
  double dx = b.x - a.x, dy = b.y - a.y, px = p.x - a.x, py = p.y - a.y;
  double along = dx == 0 && dy == 0 ? 0 : fmax(0, fmin(1, (px * dx + py * dy) / (dx * dx + dy * dy)));
  return hypot(px - along * dx, py - along * dy);
}

static void check_vertex(boundary_Vertex vertex) {
  boundary_Vertex pushed = route[vertex.number];
  assert(vertex.point.x == pushed.point.x && vertex.point.y == pushed.point.y);
  assert(vertex.is_monument == pushed.is_monument);
}

static void check_segment(const boundary_Segment *segment, int64_t tolerance) {
  check_vertex(segment->from);
  check_vertex(segment->to);
  int64_t previous = segment->from.number;
  for (size_t i = 0; i < segment->reports.size; i++) {
    boundary_Report run = segment->reports.data[i];
    assert(previous < run.first && run.first <= run.last && run.last < segment->to.number);
    previous = run.last;
    if (run.reason == boundary_Reason_wild) wild_count += run.last - run.first + 1;
  }

  for (size_t i = 0; i < segment->held.size; i++, held_count++) {
    boundary_HeldBurst burst = segment->held.data[i];
    assert(segment->from.number < burst.first && burst.first <= segment->to.number);
    assert(burst.first <= burst.last && burst.last < position_count && (size_t)burst.landmark < landmark_count);
  }

  size_t report = 0;
  for (int64_t i = segment->from.number + 1; i < segment->to.number; i++) {
    assert(!route[i].is_monument);
    if (report < segment->reports.size && i >= segment->reports.data[report].first) {
      if (i == segment->reports.data[report].last) report++;
    } else {
      assert(distance_to_segment(route[i].point, segment->from.point, segment->to.point) < tolerance + 1e-6);
    }
  }
}

// Returns how many segments there were, and moves `reached` to the end of the last.
static size_t check_and_free(boundary_SegmentList segments, int64_t tolerance, int64_t *reached) {
  size_t count = segments.size;
  for (size_t i = 0; i < count; i++) {
    assert(segments.data[i].from.number == *reached);
    check_segment(&segments.data[i], tolerance);
    *reached = segments.data[i].to.number;
  }
  boundary_drop_SegmentList(&segments);
  return count;
}

static void test(Setup setup, const char *name, boundary_Vertex position(int64_t), size_t max_segments) {
  boundary_Settings settings = setup.settings;
  landmark_count = wild_count = held_count = 0;
  for (int64_t i = 0; i < position_count; i++) route[i] = position(i);

  clock_t start = clock();
  boundary_WalkOrProblem walk = boundary_Walk_new(&settings, (boundary_LandmarkSlice){landmarks, landmark_count});
  assert(walk.kind == boundary_WalkOrProblem_ok);

  size_t count = 0;
  int64_t reached = 0;
  for (const boundary_Vertex *at = route; at < route + position_count; at++) {
    boundary_SegmentListOrProblem pushed = boundary_Walk_push(&walk.ok, at->point.x, at->point.y, at->is_monument);
    assert(pushed.kind == boundary_SegmentListOrProblem_ok);
    count += check_and_free(pushed.ok, settings.tolerance, &reached);
    for (int i = 0; i < setup.repeats_of_each_position; i++) {
      pushed = boundary_Walk_push(&walk.ok, at->point.x, at->point.y, false);
      assert(pushed.kind == boundary_SegmentListOrProblem_failed);
      assert(pushed.failed.kind == boundary_Problem_repeated_position);
    }
    if (setup.positions_to_a_finish && at > route && (at - route) % setup.positions_to_a_finish == 0) {
      count += check_and_free(boundary_Walk_finish(&walk.ok), settings.tolerance, &reached);
    }
  }
  count += check_and_free(boundary_Walk_finish(&walk.ok), settings.tolerance, &reached);
  boundary_drop_Walk(&walk.ok);

  fprintf(stderr, "%-24s %7zu segments in %.2f s\n", name, count, (double)(clock() - start) / CLOCKS_PER_SEC);
  assert(reached == position_count - 1 && count <= max_segments);
}

static void test_routes(int64_t pause_positions) {
  fprintf(stderr, "A pause is %" PRId64 " positions:\n", pause_positions);
  Setup setup = defaults;
  setup.settings.pause_positions = pause_positions;

  // A stop that's too brief for a pause is ordinary walking, which can need any number of segments.
  bool is_pause = pause_positions == 8;
  test(setup, "winding border", winding_border, position_count / 20);
  test(setup, "straight between houses", straight_between_houses, 1);
  test(setup, "straight, one side trip", straight_with_a_side_trip, 1);
  test(setup, "fence going east", fence_going_east, 1);
  test(setup, "fence going south", fence_going_south, 1);
  test(setup, "fence on the line", fence_on_the_line, 1);
  test(setup, "straight then zigzag", straight_then_zigzag, 470000);
  test(setup, "standing over a well", standing_over_a_well, is_pause ? position_count / 100 : position_count);
  test(setup, "too shaky for a pause", too_shaky_for_a_pause, position_count);
  test(setup, "shaky, then away", shaky_then_away, position_count);
  test(setup, "pacing", pacing, position_count / 100);
  test(setup, "circling a house", circling_a_house, position_count / 3);
  test(setup, "standing, then away", standing_then_away, 100);
  test(setup, "standing to the end", standing_to_the_end, 100);
  test(setup, "stray reading, then away", stray_reading_then_away, 100);
  test(setup, "drifting", drifting, is_pause ? 100 : position_count);
}

static void test_side_trips(void) {
  fputs("Side trips, over and over:\n", stderr);
  test(defaults, "standing, then pacing", standing_then_pacing, 100);
  test(defaults, "pacing a hook", pacing_a_hook, 100);
  test(defaults, "long trip, then pacing", long_trip_then_pacing, 100);
  test(defaults, "trips at the limit", trips_at_the_limit, 2);
}

static void test_finishes(int positions) {
  fprintf(stderr, "A finish comes after every %d:\n", positions);
  Setup setup = defaults;
  setup.positions_to_a_finish = positions;
  test(setup, "winding border", winding_border, position_count / positions + position_count / 20);
  test(setup, "standing to the end", standing_to_the_end, position_count / positions + 100);
  test(setup, "creeping", creeping, position_count / positions + 100);
  test(setup, "too shaky for a pause", too_shaky_for_a_pause, position_count);
  test(setup, "pacing", pacing, position_count / positions + position_count / 100);
}

static Setup with_bursts(void) {
  Setup setup = defaults;
  setup.settings.burst_length = boundary_max_burst_length;
  setup.settings.jump_distance = 3000;
  return setup;
}

static void test_bursts(void) {
  fputs("A burst is up to 30 positions:\n", stderr);
  Setup setup = with_bursts();

  test(setup, "winding border", winding_border, position_count / 20);
  assert(wild_count == 0 && held_count == 0);
  test(setup, "longest bursts", longest_bursts, 1);
  assert(wild_count == position_count / 100 * 30 && held_count == 0);
  test(setup, "runs just too long", runs_just_too_long, position_count / 10);
  assert(wild_count == 0 && held_count == 0);
  test(setup, "bursts among wells", bursts_among_wells, position_count);
  assert(wild_count == position_count / 10 * 4 - 1 && held_count == position_count / 10);
}

static void test_repeats(void) {
  fputs("Each position is repeated 9 times, and those are skipped:\n", stderr);
  Setup setup = with_bursts();
  setup.settings.skip_repeats = true;
  setup.repeats_of_each_position = 9;

  test(setup, "longest bursts", longest_bursts, 1);
  assert(wild_count == position_count / 100 * 30 && held_count == 0);
}

int main(void) {
  alarm(time_limit_seconds);
  test_routes(8);
  test_routes(position_count / 10);
  test_routes(INT64_MAX);
  test_side_trips();
  test_finishes(1);
  test_finishes(20);
  test_bursts();
  test_repeats();
}
