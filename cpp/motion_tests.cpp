// Converts whole performances, and plays both texts in an independent player to compare them.
#include <algorithm>
#include <chrono>
#include <map>
#include <random>

#include "expect.hpp"
#include "mocap.hpp"
#include "reference.hpp"

using mocap::Axis;
using mocap::RotationOrder;
using mocap::Unit;
using reference::about;
using reference::Quaternion;
using reference::Take;

static const std::map<Unit, double> millimetres_in = {
    {Unit::millimetres, 1}, {Unit::centimetres, 10}, {Unit::decimetres, 100},
    {Unit::metres, 1000},   {Unit::inches, 25.4},    {Unit::feet, 304.8}};

static const std::map<RotationOrder, std::string> axes_of = {
    {RotationOrder::xyz, "XYZ"}, {RotationOrder::xzy, "XZY"}, {RotationOrder::yxz, "YXZ"},
    {RotationOrder::yzx, "YZX"}, {RotationOrder::zxy, "ZXY"}, {RotationOrder::zyx, "ZYX"}};

// Returns the quarter turn that stands the scene on its new up axis.
static Quaternion tilt(Axis from, Axis to) {
  if (from == to) return {1, 0, 0, 0};
  char pivot = char('X' + 3 - int(from) - int(to));
  return about(pivot, (int(from) + 1) % 3 == int(to) ? 90 : -90);
}

// Returns a take of a root and five limbs of twelve joints, named from L0J0 to L4J11, in every
// rotation order. Each angle winds steadily, wraps at 180 degrees, and at times is a right angle.
static std::string performance(Unit unit, int frame_count) {
  std::mt19937 random(1);
  auto between = [&](double low, double high) { return low + (high - low) * random() / 0x1p32; };
  double mm = 1 / millimetres_in.at(unit);

  struct Curve {
    bool is_angle;
    double start, speed;
  };
  std::vector<Curve> curves;
  std::string text = "HIERARCHY\n";
  auto open = [&](const std::string &title, const std::string &moves, const std::string &turns) {
    text += title + "\n{\nOFFSET";
    for (int i = 0; i < 3; i++) text += " " + std::to_string(between(-120, 120) * mm);
    if (title != "End Site") text += "\nCHANNELS " + std::to_string(moves.size() + turns.size());
    for (char axis : moves) text += std::string(" ") + axis + "position";
    for (char axis : turns) text += std::string(" ") + axis + "rotation";
    for (std::size_t i = 0; i < moves.size() + turns.size(); i++) {
      curves.push_back({i >= moves.size(), between(-180, 180), between(-9, 9)});
    }
    text += "\n";
  };

  open("ROOT Hips", "XYZ", "ZXY");
  for (int limb = 0; limb < 5; limb++) {
    for (int joint = 0; joint < 12; joint++) {
      std::string turns = axes_of.at(RotationOrder((limb + joint) % 6));
      if (joint == 3) turns.resize(limb % 3);
      std::string name = "L" + std::to_string(limb) + "J" + std::to_string(joint);
      open("JOINT " + name, joint == 5 ? "ZY" : "", turns);
    }
    open("End Site", "", "");
    for (int i = 0; i < 13; i++) text += "}\n";
  }

  text += "}\nMOTION\nFrames: " + std::to_string(frame_count) + "\nFrame Time: 0.008333\n";
  for (int frame = 0; frame < frame_count; frame++) {
    for (const Curve &curve : curves) {
      double phase = curve.start + curve.speed * frame, angle = std::remainder(phase, 360);
      if (frame % 20 == 19) angle = 90 * std::round(angle / 90);
      text += std::to_string(curve.is_angle ? angle : 3000 * mm * std::sin(phase / 500)) + " ";
    }
    text += "\n";
  }
  return text;
}

// Returns the rotation of three angles, about axes such as "ZXY".
static Quaternion rotation_of(const std::string &axes, double first, double middle, double last) {
  return about(axes[0], first) * about(axes[1], middle) * about(axes[2], last);
}

static Quaternion rotation_of(const std::string &axes, const double *angles) {
  return rotation_of(axes, angles[0], angles[1], angles[2]);
}

// Returns how far apart two rotations are, as the sine of half the angle between them.
static double gap_between(const Quaternion &a, const Quaternion &b) {
  Quaternion turn = a.inverse() * b;
  return std::hypot(turn.x, turn.y, turn.z);
}

// The most that any node differs between two takes, in any frame and either kind of player.
struct Difference {
  double drift_mm = 0;
  double rotation_gap = 0;  // A twist about a bone moves nothing, so it only shows here.
};

// Compares every node that remains. The one End Site that a removal may add has no counterpart.
static Difference difference_between(const Take &before, const Take &after,
                                     const mocap::Options &options) {
  std::vector<std::pair<std::size_t, std::size_t>> pairs;
  for (std::size_t i = 0; i < before.nodes.size(); i++) {
    for (std::size_t j = 0; j < after.nodes.size(); j++) {
      if (before.nodes[i].name == after.nodes[j].name) pairs.push_back({i, j});
    }
  }
  bool removes_joints = !options.remove_joints.empty();
  EXPECT(pairs.size() + removes_joints >= after.nodes.size());
  EXPECT(removes_joints || options.remove_end_sites || pairs.size() == before.nodes.size());

  Quaternion turn = tilt(options.source.up, options.target.up);
  double old_mm = millimetres_in.at(options.source.unit);
  double new_mm = millimetres_in.at(options.target.unit);
  Difference largest;
  for (std::size_t frame = 0; frame < before.pose_count(); frame++) {
    for (bool adds_positions : {true, false}) {
      auto was = before.poses(frame, adds_positions), now = after.poses(frame, adds_positions);
      for (auto [i, j] : pairs) {
        reference::Vector a = turn.rotate(was[i].position), b = now[j].position;
        double moved = std::hypot(a[0] * old_mm - b[0] * new_mm, a[1] * old_mm - b[1] * new_mm,
                                  a[2] * old_mm - b[2] * new_mm);
        double gap = gap_between(turn * was[i].rotation * turn.inverse(), now[j].rotation);
        EXPECT(!std::isnan(moved) && !std::isnan(gap));  // std::max would drop a NaN.
        largest = {std::max(largest.drift_mm, moved), std::max(largest.rotation_gap, gap)};
      }
    }
  }
  return largest;
}

// Searches the angles that give the same rotation for any that are nearer the previous frame's,
// and could be written with this many decimals.
static void expect_nearest(const double *previous, const double *now, const std::string &axes,
                           int decimals) {
  auto distance = [&](double a, double b, double c) {
    return std::hypot(std::remainder(a - previous[0], 360), std::remainder(b - previous[1], 360),
                      std::remainder(c - previous[2], 360));
  };

  double step = std::hypot(now[0] - previous[0], now[1] - previous[1], now[2] - previous[2]) - 1e-9;
  EXPECT(step <= distance(now[0], now[1], now[2]));
  EXPECT(step <= distance(now[0] + 180, 180 - now[1], now[2] + 180));
  if (std::remainder(now[1] - 90, 180) != 0) return;

  Quaternion pose = rotation_of(axes, now);
  for (double shift : {-90.0, -1.0, -0.01, 0.01, 1.0, 90.0}) {
    if (decimals < 2 && std::abs(shift) < 1) continue;
    for (double last : {now[2] + shift, now[2] - shift}) {
      bool is_same = gap_between(pose, rotation_of(axes, now[0] + shift, now[1], last)) < 1e-9;
      EXPECT(!is_same || step <= distance(now[0] + shift, now[1], last));
    }
  }
}

// A delivered joint that rotates, as the text has it. Its three angles begin at `column`.
struct Joint {
  std::string name, axes;
  std::size_t column;
};

static std::vector<Joint> rotating_joints(const Take &take) {
  std::vector<Joint> joints;
  std::size_t column = 0;
  for (const reference::Node &node : take.nodes) {
    column += node.channels.size();
    if (node.channels.empty() || node.channels.back()[1] != 'r') continue;

    std::string axes;
    for (int i = 0; i < 3; i++) {
      const std::string &channel = node.channels.at(node.channels.size() - 3 + i);
      EXPECT(channel.substr(1) == "rotation");
      axes += channel[0];
    }
    joints.push_back({node.name, axes, column - 3});
  }
  for (const auto &row : take.rows) EXPECT(row.size() == column);
  return joints;
}

static void expect_no_spin(const Take &take, int decimals) {
  for (const auto &[name, axes, column] : rotating_joints(take)) {
    for (std::size_t frame = 1; frame < take.rows.size(); frame++) {
      expect_nearest(&take.rows[frame - 1][column], &take.rows[frame][column], axes, decimals);
    }
  }
}

// The list agrees with the text. If one order was asked for, every joint has it.
static void expect_orders(const Take &take, const std::vector<mocap::ChosenOrder> &orders,
                          const mocap::Options &options) {
  const auto &entries = options.rotation_order.entries;
  bool is_one_order = entries.size() == 1 && std::holds_alternative<RotationOrder>(entries[0]) &&
                      options.joint_orders.empty();

  std::vector<Joint> joints = rotating_joints(take);
  EXPECT(orders.size() == joints.size());
  for (std::size_t i = 0; i < joints.size(); i++) {
    EXPECT(orders[i].name == joints[i].name && axes_of.at(orders[i].order) == joints[i].axes);
    EXPECT(!is_one_order || (orders[i].order == options.rotation_order && orders[i].is_first));
  }
}

// Works out from the text how a joint swings. Its angles begin at `column`.
static mocap::Swing swing_at(const Take &take, std::size_t column, const std::string &axes) {
  mocap::Swing swing{};
  for (std::size_t frame = 1; frame < take.rows.size(); frame++) {
    const double *was = &take.rows[frame - 1][column], *now = &take.rows[frame][column];
    double step = 0;
    for (int i = 0; i < 3; i++) step = std::max(step, std::abs(now[i] - was[i]));
    step = std::round(step * 1e6) / 1e6;
    if (step <= 10) continue;

    Quaternion q = rotation_of(axes, was).inverse() * rotation_of(axes, now);
    double turn = std::atan2(std::hypot(q.x, q.y, q.z), std::abs(q.w)) * 360 / M_PI;
    if (step <= 5 * turn) continue;

    if (swing.frame_count++ == 0) swing.first_frame = frame + 1;
    swing.largest_step = std::max(swing.largest_step, step);
  }
  return swing;
}

static void expect_swings(const Take &take, const std::vector<mocap::Swing> &swings) {
  auto listed = swings.begin();
  for (const Joint &joint : rotating_joints(take)) {
    mocap::Swing expected = swing_at(take, joint.column, joint.axes);
    if (expected.frame_count == 0) continue;

    EXPECT(listed != swings.end() && listed->name == joint.name);
    EXPECT(listed->first_frame == expected.first_frame);
    EXPECT(listed->frame_count == expected.frame_count);
    EXPECT(listed->largest_step == expected.largest_step);
    ++listed;
  }
  EXPECT(listed == swings.end());
}

static std::vector<std::string> joints_of(const Take &take,
                                          const std::vector<std::string> &except) {
  std::vector<std::string> names;
  for (const reference::Node &node : take.nodes) {
    bool is_removed = std::count(except.begin(), except.end(), node.name) > 0;
    if (!is_removed && node.name.find('/') == std::string::npos) names.push_back(node.name);
  }
  return names;
}

static void expect_faithful(const std::string &text, const mocap::Converted &converted,
                            const mocap::Options &options) {
  Take before(text), after(converted.bvh);
  EXPECT(after.rows.size() == before.rows.size() && after.declared_frames == before.rows.size());
  EXPECT(joints_of(after, {}) == joints_of(before, options.remove_joints));
  EXPECT(converted.drift_mm <= 0.1);

  Difference difference = difference_between(before, after, options);
  EXPECT(difference.drift_mm <= converted.drift_mm + 1e-9 && difference.rotation_gap < 1e-5);

  expect_orders(after, converted.orders, options);
  expect_no_spin(after, options.decimals.value_or(6));
  expect_swings(after, converted.swings);
}

static void every_convention_keeps_the_performance() {
  for (int source = 0; source < 6 * 3; source++) {
    mocap::Space from{Unit(source / 3), Axis(source % 3)};
    std::string text = performance(from.unit, 40);
    for (int target = 0; target < 6 * 3; target++) {
      RotationOrder order = RotationOrder((source / 3 + target / 3) % 6);
      mocap::Options options{from, {Unit(target / 3), Axis(target % 3)}, order};
      if (target % 2 == 1) options.remove_joints = {"L1J11", "L1J10"};
      options.remove_end_sites = source % 4 == 3;
      expect_faithful(text, mocap::convert(text, options), options);
    }
  }
}

static const mocap::Options client{{Unit::centimetres, Axis::y}, {Unit::metres, Axis::z},
                                   RotationOrder::xyz};

static void a_distant_joint_stays_in_place_near_gimbal_lock() {
  std::string text = "HIERARCHY ROOT a { OFFSET 0 0 0 CHANNELS 3 Zrotation Xrotation Yrotation";
  text += " End Site { OFFSET 50000 50000 50000 } } MOTION Frames: 8 Frame Time: 1\n";
  text += "0 0 89.99981\n0.0001 0 90\n30 0 90\n30 0.0001 90.0001\n";
  text += "20 89.9999 40\n20 -90.000001 40\n89.9999 0 10\n270.0001 10 0\n";
  for (const auto &[order, axes] : axes_of) {
    mocap::Options options{client.source, client.target, order};
    expect_faithful(text, mocap::convert(text, options), options);
  }
}

// Returns the number of frames in which each joint swings, if they're all given one order.
static std::vector<std::int64_t> swing_counts(const std::string &text, mocap::Space target,
                                              RotationOrder order) {
  Take take(mocap::convert(text, {client.source, target, order}).bvh);
  std::vector<std::int64_t> counts;
  for (const Joint &joint : rotating_joints(take)) {
    counts.push_back(swing_at(take, joint.column, joint.axes).frame_count);
  }
  return counts;
}

// Gives each joint a random list, and compares its choice with the takes that have one order.
static void each_joint_gets_its_calmest_order() {
  std::mt19937 random(2);
  std::string text = performance(Unit::centimetres, 300);
  std::vector<Joint> joints = rotating_joints(Take(mocap::convert(text, client).bvh));
  for (Axis up : {Axis::x, Axis::y, Axis::z}) {
    mocap::Options options{client.source, {Unit::inches, up}, {mocap::any}};
    std::map<RotationOrder, std::vector<std::int64_t>> counts;
    for (const auto &[order, axes] : axes_of) {
      counts[order] = swing_counts(text, options.target, order);
    }

    // Every fifth joint is left with the general list.
    std::vector<std::vector<RotationOrder>> lists(joints.size());
    for (std::size_t i = 0; i < joints.size(); i++) {
      std::size_t size = i % 5 == 0 ? 6 : i % 5;
      for (std::size_t n = 0; n < size; n++) {
        lists[i].push_back(RotationOrder(size == 6 ? n : random() % 6));
      }
      if (size == 6) continue;
      options.joint_orders.push_back({joints[i].name, {}});
      options.joint_orders.back().orders.entries.assign(lists[i].begin(), lists[i].end());
    }

    mocap::Converted converted = mocap::convert(text, options);
    expect_faithful(text, converted, options);

    int not_first = 0;
    for (std::size_t i = 0; i < joints.size(); i++) {
      auto calmest = std::min_element(lists[i].begin(), lists[i].end(),
                                      [&](auto a, auto b) { return counts[a][i] < counts[b][i]; });
      EXPECT(converted.orders[i].order == *calmest);
      EXPECT(converted.orders[i].is_first == (calmest == lists[i].begin()));
      not_first += !converted.orders[i].is_first;
    }
    EXPECT(not_first >= 10 && !converted.swings.empty());
  }
}

// Spells a count of last decimal places as the library should, so 1050 with three decimals is 1.05.
static std::string spelled(long long count, std::size_t decimals) {
  std::string text = std::to_string(std::abs(count));
  if (text.size() <= decimals) text.insert(0, decimals + 1 - text.size(), '0');
  text.insert(text.size() - decimals, ".");
  while (text.back() == '0') text.pop_back();
  if (text.back() == '.') text.pop_back();
  return count < 0 ? "-" + text : text;
}

// Returns the text with its offsets and its rows rounded, by working on their digits.
static std::string rounded_by_hand(const std::string &bvh, std::size_t decimals) {
  auto rounded = [&](const std::string &word) {
    std::size_t point = word.find('.'), end = point + 1 + decimals;
    if (point == std::string::npos || word.size() <= end) return word;

    std::string kept = word.substr(0, point) + word.substr(point + 1, decimals);
    long long count = std::abs(std::stoll(kept)) + (word[end] >= '5');
    return spelled(word[0] == '-' ? -count : count, decimals);
  };

  std::string text;
  for (std::size_t start = 0, end; start < bvh.size(); start = end + 1) {
    end = bvh.find_first_of(" \n", start);
    std::string word = bvh.substr(start, end - start);
    bool is_frame_time = start >= 6 && bvh.compare(start - 6, 6, "Time: ") == 0;
    text += (is_frame_time ? word : rounded(word)) + bvh[end];
  }
  return text;
}

// The same, except where a middle angle is a right angle, and it takes another last digit in the
// last angle to keep the joint's pose.
static std::string rounded_keeping_poses(const std::string &bvh, int decimals) {
  std::string text = rounded_by_hand(bvh, decimals);
  Take full(bvh), take(text);
  double place = std::pow(10, -decimals);
  for (const Joint &joint : rotating_joints(take)) {
    for (std::size_t frame = 0; frame < take.rows.size(); frame++) {
      double *was = &full.rows[frame][joint.column], *now = &take.rows[frame][joint.column];
      if (std::remainder(was[1] - 90, 180) != 0) continue;

      Quaternion pose = rotation_of(joint.axes, was);
      for (double last : {now[2] - place, now[2] + place}) {
        if (gap_between(pose, rotation_of(joint.axes, now[0], now[1], last)) < 1e-10) now[2] = last;
      }
    }
  }

  text.resize(text.find('\n', text.find("Frame Time:")) + 1);
  for (const auto &row : take.rows) {
    for (double value : row) text += spelled(std::llround(value / place), decimals) + " ";
    text.back() = '\n';
  }
  return text;
}

// Returns how many of the 42 pairs of a unit and a number of decimals are delivered.
static int a_take_is_rounded_unless_that_moves_a_joint_too_far(int frame_count) {
  std::string text = performance(Unit::centimetres, frame_count);
  int delivered = 0;
  for (const auto &[unit, mm] : millimetres_in) {
    mocap::Options options{client.source, {unit, Axis::y}, RotationOrder::xyz};
    std::string full = mocap::convert(text, options).bvh;
    for (int decimals = 0; decimals <= 6; decimals++) {
      std::string expected = rounded_keeping_poses(full, decimals);
      Take after(expected);
      double drift_mm = difference_between(Take(text), after, options).drift_mm;
      options.decimals = decimals;
      try {
        mocap::Converted converted = mocap::convert(text, options);
        EXPECT(converted.bvh == expected);
        EXPECT(drift_mm <= 0.1 && std::abs(converted.drift_mm - drift_mm) < 1e-9);
        expect_no_spin(after, decimals);
        expect_swings(after, converted.swings);
        delivered++;
      } catch (const mocap::Refused &refused) {
        EXPECT(drift_mm > 0.1 && refused.problems[0].cause == mocap::Cause::beyond_tolerance);
      }
    }
  }
  return delivered;
}

// The joint has no bone, so nothing drifts. It keeps coming within a last decimal of gimbal lock.
static void rounding_into_gimbal_lock_keeps_the_pose_and_does_not_spin() {
  std::mt19937 random(3);
  auto between = [&](double low, double high) { return low + (high - low) * random() / 0x1p32; };
  for (const auto &[order, axes] : axes_of) {
    for (int decimals = 0; decimals <= 3; decimals++) {
      std::string text = "HIERARCHY ROOT a { OFFSET 0 0 0 CHANNELS 3";
      for (char axis : axes) text += std::string(" ") + axis + "rotation";
      text += " } MOTION Frames: 1000 Frame Time: 1\n";
      for (int frame = 0; frame < 1000; frame++) {
        double middle = (frame % 200 < 100 ? 90 : -90) + between(-1, 1) / std::pow(10, decimals);
        for (double angle : {between(-180, 180), middle, between(-180, 180)}) {
          text += std::to_string(angle) + " ";
        }
        text += "\n";
      }

      mocap::Options options{client.source, client.source, order};
      Take plain(rounded_keeping_poses(mocap::convert(text, options).bvh, decimals));
      options.decimals = decimals;
      mocap::Converted converted = mocap::convert(text, options);
      EXPECT(converted.bvh == rounded_by_hand(converted.bvh, decimals));

      Take after(converted.bvh);
      EXPECT(after.rows[0] == plain.rows[0] && after.rows != plain.rows);
      expect_no_spin(after, decimals);
      expect_swings(after, converted.swings);
      for (std::size_t frame = 0; frame < plain.rows.size(); frame++) {
        Quaternion pose = plain.poses(frame, true)[0].rotation;
        EXPECT(gap_between(pose, after.poses(frame, true)[0].rotation) < 1e-9);
      }
    }
  }
}

static void ten_minutes_at_120_frames_a_second(const mocap::OrderList &orders) {
  mocap::Options options{client.source, client.target, orders};
  std::string text = performance(Unit::centimetres, 10 * 60 * 120);
  auto start = std::chrono::steady_clock::now();
  mocap::Converted converted = mocap::convert(text, options);
  std::chrono::duration<double> time = std::chrono::steady_clock::now() - start;

  std::printf("Converted %zu MB in %.2f s, with a drift of %f mm.\n", text.size() / 1000000,
              time.count(), converted.drift_mm);
  expect_faithful(text, converted, options);
  EXPECT(!converted.swings.empty());
}

static void a_very_deep_tree_needs_no_stack() {
  std::string text = "HIERARCHY ROOT a { OFFSET 0 0 0 CHANNELS 1 Xrotation ";
  for (int i = 0; i < 200000; i++) text += "JOINT b { OFFSET 0 0.001 0 ";
  text += std::string(200001, '}') + " MOTION Frames: 1 Frame Time: 1\n45";
  EXPECT(mocap::check(mocap::convert(text, client).bvh).empty());
}

static void a_million_malformed_frames_are_all_located() {
  std::string text = "HIERARCHY ROOT a { OFFSET 0 0 0 CHANNELS 1 Xrotation }";
  text += " MOTION Frames: 1000000 Frame Time: 1\n";
  for (int i = 0; i < 1000000; i++) text += "?\n";
  std::vector<mocap::Problem> problems = mocap::check(text);
  EXPECT(problems.size() == 1000000 && problems.back().place->line == 1000001);
}

int main() {
  every_convention_keeps_the_performance();
  a_distant_joint_stays_in_place_near_gimbal_lock();
  each_joint_gets_its_calmest_order();

  // Limbs of twelve joints need four decimals, or five in metres or feet. At rest, fewer will do.
  EXPECT(a_take_is_rounded_unless_that_moves_a_joint_too_far(300) == 16);
  EXPECT(a_take_is_rounded_unless_that_moves_a_joint_too_far(0) == 20);

  rounding_into_gimbal_lock_keeps_the_pose_and_does_not_spin();
  ten_minutes_at_120_frames_a_second(RotationOrder::xyz);
  ten_minutes_at_120_frames_a_second({mocap::keep, mocap::any});
  a_very_deep_tree_needs_no_stack();
  a_million_malformed_frames_are_all_located();
  std::puts("The motion tests passed.");
}
