// Checks a converted take against its source, by playing both texts in the independent player.
// `expect_faithful`, at the end, runs all the checks.
#pragma once

#include <algorithm>

#include "expect.hpp"
#include "mocap.hpp"
#include "performance.hpp"
#include "reference.hpp"

namespace motion {

using reference::about;
using reference::Quaternion;
using reference::Take;

// Returns the quarter turn that stands the scene on its new up axis.
inline Quaternion tilt(Axis from, Axis to) {
  if (from == to) return {1, 0, 0, 0};
  char pivot = char('X' + 3 - int(from) - int(to));
  return about(pivot, (int(from) + 1) % 3 == int(to) ? 90 : -90);
}

// Returns the rotation of three angles, about axes such as "ZXY".
inline Quaternion rotation_of(const std::string &axes, double first, double middle, double last) {
  return about(axes[0], first) * about(axes[1], middle) * about(axes[2], last);
}

inline Quaternion rotation_of(const std::string &axes, const double *angles) {
  return rotation_of(axes, angles[0], angles[1], angles[2]);
}

// Returns how far apart two rotations are, as the sine of half the angle between them.
inline double gap_between(const Quaternion &a, const Quaternion &b) {
  Quaternion turn = a.inverse() * b;
  return std::hypot(turn.x, turn.y, turn.z);
}

// The most that any node differs between two takes, in any frame and either kind of player.
struct Difference {
  double drift_mm = 0;
  double rotation_gap = 0;  // A twist about a bone moves nothing, so it only shows here.
};

// Compares every node that remains. The one End Site that a removal may add has no counterpart.
inline Difference difference_between(const Take &before, const Take &after,
                                     const mocap::Options &options) {
  std::vector<std::pair<std::size_t, std::size_t>> pairs;
  for (std::size_t i = 0; i < before.nodes.size(); i++) {
    for (std::size_t j = 0; j < after.nodes.size(); j++) {
      if (before.nodes[i].name == after.nodes[j].name) pairs.push_back({i, j});
    }
  }
  bool removes_joints = !options.remove_joints.empty();
  EXPECT(pairs.size() + removes_joints >= after.nodes.size());
  EXPECT(removes_joints || options.remove_end_sites || pairs.size() == before.nodes.size());

  Quaternion turn = tilt(options.source.up, options.target.up);
  double old_mm = millimetres_in.at(options.source.unit);
  double new_mm = millimetres_in.at(options.target.unit);
  Difference largest;
  for (std::size_t frame = 0; frame < before.pose_count(); frame++) {
    for (bool adds_positions : {true, false}) {
      auto was = before.poses(frame, adds_positions), now = after.poses(frame, adds_positions);
      for (auto [i, j] : pairs) {
        reference::Vector a = turn.rotate(was[i].position), b = now[j].position;
        double moved = std::hypot(a[0] * old_mm - b[0] * new_mm, a[1] * old_mm - b[1] * new_mm,
                                  a[2] * old_mm - b[2] * new_mm);
        double gap = gap_between(turn * was[i].rotation * turn.inverse(), now[j].rotation);
        EXPECT(!std::isnan(moved) && !std::isnan(gap));  // std::max would drop a NaN.
        largest = {std::max(largest.drift_mm, moved), std::max(largest.rotation_gap, gap)};
      }
    }
  }
  return largest;
}

// Searches the angles that give the same rotation for any that are nearer the previous frame's,
// and could be written with this many decimals.
inline void expect_nearest(const double *previous, const double *now, const std::string &axes,
                           int decimals) {
  auto distance = [&](double a, double b, double c) {
    return std::hypot(std::remainder(a - previous[0], 360), std::remainder(b - previous[1], 360),
                      std::remainder(c - previous[2], 360));
  };

  double step = std::hypot(now[0] - previous[0], now[1] - previous[1], now[2] - previous[2]) - 1e-9;
  EXPECT(step <= distance(now[0], now[1], now[2]));
  EXPECT(step <= distance(now[0] + 180, 180 - now[1], now[2] + 180));
  if (std::remainder(now[1] - 90, 180) != 0) return;

  Quaternion pose = rotation_of(axes, now);
  for (double shift : {-90.0, -1.0, -0.01, 0.01, 1.0, 90.0}) {
    if (decimals < 2 && std::abs(shift) < 1) continue;
    for (double last : {now[2] + shift, now[2] - shift}) {
      bool is_same = gap_between(pose, rotation_of(axes, now[0] + shift, now[1], last)) < 1e-9;
      EXPECT(!is_same || step <= distance(now[0] + shift, now[1], last));
    }
  }
}

// A delivered joint that rotates, as the text has it. Its three angles begin at `column`.
struct Joint {
  std::string name, axes;
  std::size_t column;
};

inline std::vector<Joint> rotating_joints(const Take &take) {
  std::vector<Joint> joints;
  std::size_t column = 0;
  for (const reference::Node &node : take.nodes) {
    column += node.channels.size();
    if (node.channels.empty() || node.channels.back()[1] != 'r') continue;

    std::string axes;
    for (int i = 0; i < 3; i++) {
      const std::string &channel = node.channels.at(node.channels.size() - 3 + i);
      EXPECT(channel.substr(1) == "rotation");
      axes += channel[0];
    }
    joints.push_back({node.name, axes, column - 3});
  }
  for (const auto &row : take.rows) EXPECT(row.size() == column);
  return joints;
}

inline void expect_no_spin(const Take &take, int decimals) {
  for (const auto &[name, axes, column] : rotating_joints(take)) {
    for (std::size_t frame = 1; frame < take.rows.size(); frame++) {
      expect_nearest(&take.rows[frame - 1][column], &take.rows[frame][column], axes, decimals);
    }
  }
}

// The list agrees with the text. If one order was asked for, every joint has it.
inline void expect_orders(const Take &take, const std::vector<mocap::ChosenOrder> &orders,
                          const mocap::Options &options) {
  const auto &entries = options.rotation_order.entries;
  bool is_one_order = entries.size() == 1 && std::holds_alternative<RotationOrder>(entries[0]) &&
                      options.joint_orders.empty();

  std::vector<Joint> joints = rotating_joints(take);
  EXPECT(orders.size() == joints.size());
  for (std::size_t i = 0; i < joints.size(); i++) {
    EXPECT(orders[i].name == joints[i].name && axes_of.at(orders[i].order) == joints[i].axes);
    EXPECT(!is_one_order || (orders[i].order == options.rotation_order && orders[i].is_first));
  }
}

// Works out from the text how a joint swings. Its angles begin at `column`.
inline mocap::Swing swing_at(const Take &take, std::size_t column, const std::string &axes) {
  mocap::Swing swing{};
  for (std::size_t frame = 1; frame < take.rows.size(); frame++) {
    const double *was = &take.rows[frame - 1][column], *now = &take.rows[frame][column];
    double step = 0;
    for (int i = 0; i < 3; i++) step = std::max(step, std::abs(now[i] - was[i]));
    step = std::round(step * 1e6) / 1e6;
    if (step <= 10) continue;

    Quaternion q = rotation_of(axes, was).inverse() * rotation_of(axes, now);
    double turn = std::atan2(std::hypot(q.x, q.y, q.z), std::abs(q.w)) * 360 / M_PI;
    if (step <= 5 * turn) continue;

    if (swing.frame_count++ == 0) swing.first_frame = frame + 1;
    swing.largest_step = std::max(swing.largest_step, step);
  }
  return swing;
}

inline void expect_swings(const Take &take, const std::vector<mocap::Swing> &swings) {
  auto listed = swings.begin();
  for (const Joint &joint : rotating_joints(take)) {
    mocap::Swing expected = swing_at(take, joint.column, joint.axes);
    if (expected.frame_count == 0) continue;

    EXPECT(listed != swings.end() && listed->name == joint.name);
    EXPECT(listed->first_frame == expected.first_frame);
    EXPECT(listed->frame_count == expected.frame_count);
    EXPECT(listed->largest_step == expected.largest_step);
    ++listed;
  }
  EXPECT(listed == swings.end());
}

inline std::vector<std::string> joints_of(const Take &take,
                                          const std::vector<std::string> &except) {
  std::vector<std::string> names;
  for (const reference::Node &node : take.nodes) {
    bool is_removed = std::count(except.begin(), except.end(), node.name) > 0;
    if (!is_removed && node.name.find('/') == std::string::npos) names.push_back(node.name);
  }
  return names;
}

inline void expect_faithful(const std::string &text, const mocap::Converted &converted,
                            const mocap::Options &options) {
  Take before(text), after(converted.bvh);
  EXPECT(after.rows.size() == before.rows.size() && after.declared_frames == before.rows.size());
  EXPECT(joints_of(after, {}) == joints_of(before, options.remove_joints));
  EXPECT(converted.drift_mm <= 0.1);

  Difference difference = difference_between(before, after, options);
  EXPECT(difference.drift_mm <= converted.drift_mm + 1e-9 && difference.rotation_gap < 1e-5);

  expect_orders(after, converted.orders, options);
  expect_no_spin(after, options.decimals.value_or(6));
  expect_swings(after, converted.swings);
}

}  // namespace motion
