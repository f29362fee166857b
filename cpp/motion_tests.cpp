// Converts whole performances, and plays both texts in an independent player to compare them.
#include <algorithm>
#include <chrono>
#include <map>
#include <random>

#include "expect.hpp"
#include "mocap.hpp"
#include "motion_checks.hpp"
#include "performance.hpp"
#include "rounding_model.hpp"

using namespace motion;

static void every_convention_keeps_the_performance() {
  for (int source = 0; source < 6 * 3; source++) {
    mocap::Space from{Unit(source / 3), Axis(source % 3)};
    std::string text = performance(from.unit, 40);
    for (int target = 0; target < 6 * 3; target++) {
      RotationOrder order = RotationOrder((source / 3 + target / 3) % 6);
      mocap::Options options{from, {Unit(target / 3), Axis(target % 3)}, order};
      if (target % 2 == 1) options.remove_joints = {"L1J11", "L1J10"};
      options.remove_end_sites = source % 4 == 3;
      expect_faithful(text, mocap::convert(text, options), options);
    }
  }
}

static const mocap::Options client{{Unit::centimetres, Axis::y}, {Unit::metres, Axis::z},
                                   RotationOrder::xyz};

static void a_distant_joint_stays_in_place_near_gimbal_lock() {
  std::string text = "HIERARCHY ROOT a { OFFSET 0 0 0 CHANNELS 3 Zrotation Xrotation Yrotation";
  text += " End Site { OFFSET 50000 50000 50000 } } MOTION Frames: 8 Frame Time: 1\n";
  text += "0 0 89.99981\n0.0001 0 90\n30 0 90\n30 0.0001 90.0001\n";
  text += "20 89.9999 40\n20 -90.000001 40\n89.9999 0 10\n270.0001 10 0\n";
  for (const auto &[order, axes] : axes_of) {
    mocap::Options options{client.source, client.target, order};
    expect_faithful(text, mocap::convert(text, options), options);
  }
}

// Returns the number of frames in which each joint swings, if they're all given one order.
static std::vector<std::int64_t> swing_counts(const std::string &text, mocap::Space target,
                                              RotationOrder order) {
  Take take(mocap::convert(text, {client.source, target, order}).bvh);
  std::vector<std::int64_t> counts;
  for (const Joint &joint : rotating_joints(take)) {
    counts.push_back(swing_at(take, joint.column, joint.axes).frame_count);
  }
  return counts;
}

// Gives each joint a random list, and compares its choice with the takes that have one order.
static void each_joint_gets_its_calmest_order() {
  std::mt19937 random(2);
  std::string text = performance(Unit::centimetres, 300);
  std::vector<Joint> joints = rotating_joints(Take(mocap::convert(text, client).bvh));
  for (Axis up : {Axis::x, Axis::y, Axis::z}) {
    mocap::Options options{client.source, {Unit::inches, up}, {mocap::any}};
    std::map<RotationOrder, std::vector<std::int64_t>> counts;
    for (const auto &[order, axes] : axes_of) {
      counts[order] = swing_counts(text, options.target, order);
    }

    // Every fifth joint is left with the general list.
    std::vector<std::vector<RotationOrder>> lists(joints.size());
    for (std::size_t i = 0; i < joints.size(); i++) {
      std::size_t size = i % 5 == 0 ? 6 : i % 5;
      for (std::size_t n = 0; n < size; n++) {
        lists[i].push_back(RotationOrder(size == 6 ? n : random() % 6));
      }
      if (size == 6) continue;
      options.joint_orders.push_back({joints[i].name, {}});
      options.joint_orders.back().orders.entries.assign(lists[i].begin(), lists[i].end());
    }

    mocap::Converted converted = mocap::convert(text, options);
    expect_faithful(text, converted, options);

    int not_first = 0;
    for (std::size_t i = 0; i < joints.size(); i++) {
      auto calmest = std::min_element(lists[i].begin(), lists[i].end(),
                                      [&](auto a, auto b) { return counts[a][i] < counts[b][i]; });
      EXPECT(converted.orders[i].order == *calmest);
      EXPECT(converted.orders[i].is_first == (calmest == lists[i].begin()));
      not_first += !converted.orders[i].is_first;
    }
    EXPECT(not_first >= 10 && !converted.swings.empty());
  }
}

// Returns how many of the 42 pairs of a unit and a number of decimals are delivered.
static int a_take_is_rounded_unless_that_moves_a_joint_too_far(int frame_count) {
  std::string text = performance(Unit::centimetres, frame_count);
  int delivered = 0;
  for (const auto &[unit, mm] : millimetres_in) {
    mocap::Options options{client.source, {unit, Axis::y}, RotationOrder::xyz};
    std::string full = mocap::convert(text, options).bvh;
    for (int decimals = 0; decimals <= 6; decimals++) {
      std::string expected = rounded_keeping_poses(full, decimals);
      Take after(expected);
      double drift_mm = difference_between(Take(text), after, options).drift_mm;
      options.decimals = decimals;
      try {
        mocap::Converted converted = mocap::convert(text, options);
        EXPECT(converted.bvh == expected);
        EXPECT(drift_mm <= 0.1 && std::abs(converted.drift_mm - drift_mm) < 1e-9);
        expect_no_spin(after, decimals);
        expect_swings(after, converted.swings);
        delivered++;
      } catch (const mocap::Refused &refused) {
        EXPECT(drift_mm > 0.1 && refused.problems[0].cause == mocap::Cause::beyond_tolerance);
      }
    }
  }
  return delivered;
}

// The joint has no bone, so nothing drifts. It keeps coming within a last decimal of gimbal lock.
static void rounding_into_gimbal_lock_keeps_the_pose_and_does_not_spin() {
  std::mt19937 random(3);
  auto between = [&](double low, double high) { return low + (high - low) * random() / 0x1p32; };
  for (const auto &[order, axes] : axes_of) {
    for (int decimals = 0; decimals <= 3; decimals++) {
      std::string text = "HIERARCHY ROOT a { OFFSET 0 0 0 CHANNELS 3";
      for (char axis : axes) text += std::string(" ") + axis + "rotation";
      text += " } MOTION Frames: 1000 Frame Time: 1\n";
      for (int frame = 0; frame < 1000; frame++) {
        double middle = (frame % 200 < 100 ? 90 : -90) + between(-1, 1) / std::pow(10, decimals);
        for (double angle : {between(-180, 180), middle, between(-180, 180)}) {
          text += std::to_string(angle) + " ";
        }
        text += "\n";
      }

      mocap::Options options{client.source, client.source, order};
      Take plain(rounded_keeping_poses(mocap::convert(text, options).bvh, decimals));
      options.decimals = decimals;
      mocap::Converted converted = mocap::convert(text, options);
      EXPECT(converted.bvh == rounded_by_hand(converted.bvh, decimals));

      Take after(converted.bvh);
      EXPECT(after.rows[0] == plain.rows[0] && after.rows != plain.rows);
      expect_no_spin(after, decimals);
      expect_swings(after, converted.swings);
      for (std::size_t frame = 0; frame < plain.rows.size(); frame++) {
        Quaternion pose = plain.poses(frame, true)[0].rotation;
        EXPECT(gap_between(pose, after.poses(frame, true)[0].rotation) < 1e-9);
      }
    }
  }
}

static void ten_minutes_at_120_frames_a_second(const mocap::OrderList &orders) {
  mocap::Options options{client.source, client.target, orders};
  std::string text = performance(Unit::centimetres, 10 * 60 * 120);
  auto start = std::chrono::steady_clock::now();
  mocap::Converted converted = mocap::convert(text, options);
  std::chrono::duration<double> time = std::chrono::steady_clock::now() - start;

  std::printf("Converted %zu MB in %.2f s, with a drift of %f mm.\n", text.size() / 1000000,
              time.count(), converted.drift_mm);
  expect_faithful(text, converted, options);
  EXPECT(!converted.swings.empty());
}

static void a_very_deep_tree_needs_no_stack() {
  std::string text = "HIERARCHY ROOT a { OFFSET 0 0 0 CHANNELS 1 Xrotation ";
  for (int i = 0; i < 200000; i++) text += "JOINT b { OFFSET 0 0.001 0 ";
  text += std::string(200001, '}') + " MOTION Frames: 1 Frame Time: 1\n45";
  EXPECT(mocap::check(mocap::convert(text, client).bvh).empty());
}

static void a_million_malformed_frames_are_all_located() {
  std::string text = "HIERARCHY ROOT a { OFFSET 0 0 0 CHANNELS 1 Xrotation }";
  text += " MOTION Frames: 1000000 Frame Time: 1\n";
  for (int i = 0; i < 1000000; i++) text += "?\n";
  std::vector<mocap::Problem> problems = mocap::check(text);
  EXPECT(problems.size() == 1000000 && problems.back().place->line == 1000001);
}

int main() {
  every_convention_keeps_the_performance();
  a_distant_joint_stays_in_place_near_gimbal_lock();
  each_joint_gets_its_calmest_order();

  // Limbs of twelve joints need four decimals, or five in metres or feet. At rest, fewer will do.
  EXPECT(a_take_is_rounded_unless_that_moves_a_joint_too_far(300) == 16);
  EXPECT(a_take_is_rounded_unless_that_moves_a_joint_too_far(0) == 20);

  rounding_into_gimbal_lock_keeps_the_pose_and_does_not_spin();
  ten_minutes_at_120_frames_a_second(RotationOrder::xyz);
  ten_minutes_at_120_frames_a_second({mocap::keep, mocap::any});
  a_very_deep_tree_needs_no_stack();
  a_million_malformed_frames_are_all_located();
  std::puts("The motion tests passed.");
}
