// The converter's interface for C++17. It wraps the generated mocap.h in values that own their
// memory. Calls share nothing, so any number of threads may make them at once.
#pragma once

#include <cstdint>
#include <deque>
#include <initializer_list>
#include <new>
#include <optional>
#include <stdexcept>
#include <string>
#include <string_view>
#include <utility>
#include <variant>
#include <vector>

#include "mocap.h"

namespace mocap {

enum class Unit : mocap_Unit {
  millimetres = mocap_Unit_millimetres,
  centimetres = mocap_Unit_centimetres,
  decimetres = mocap_Unit_decimetres,
  metres = mocap_Unit_metres,
  inches = mocap_Unit_inches,
  feet = mocap_Unit_feet,
};

enum class Axis : mocap_Axis { x = mocap_Axis_x, y = mocap_Axis_y, z = mocap_Axis_z };

// What a take's lengths and axes mean, which BVH itself doesn't record.
struct Space {
  Space(Unit unit, Axis up) : unit(unit), up(up) {}
  Unit unit;
  Axis up;
};

// The order of a joint's rotation channels, so zxy is "Zrotation Xrotation Yrotation".
enum class RotationOrder : mocap_RotationOrder {
  xyz = mocap_RotationOrder_xyz,
  xzy = mocap_RotationOrder_xzy,
  yxz = mocap_RotationOrder_yxz,
  yzx = mocap_RotationOrder_yzx,
  zxy = mocap_RotationOrder_zxy,
  zyx = mocap_RotationOrder_zyx,
};

// The joint's order in the source, with each axis carried to where the new up axis puts it.
inline constexpr struct Keep {} keep;

// All six orders, alphabetically.
inline constexpr struct Any {} any;

// An order is in the target's axes.
using OrderEntry = std::variant<RotationOrder, Keep, Any>;

// The orders that a client accepts, best first, such as {RotationOrder::zxy, keep, any}. It needs
// at least one entry, and repeats are harmless.
struct OrderList {
  OrderList() = default;
  OrderList(RotationOrder order) : entries{order} {}
  OrderList(std::initializer_list<OrderEntry> entries) : entries(entries) {}

  // A program that asks for one order can read it back. Any other list throws std::logic_error.
  operator RotationOrder() const {
    auto order = entries.size() == 1 ? std::get_if<RotationOrder>(&entries[0]) : nullptr;
    if (!order) throw std::logic_error("the list isn't one rotation order");
    return *order;
  }

  std::vector<OrderEntry> entries;
};

// A list that replaces the general one for every joint with exactly this name.
struct JointOrders {
  std::string name;
  OrderList orders;
};

struct Options {
  Options(Space source, Space target, OrderList rotation_order)
      : source(source), target(target), rotation_order(std::move(rotation_order)) {}
  Space source;
  Space target;
  // One order or a list. Each joint gets the earliest in which it swings in the fewest frames.
  OrderList rotation_order;
  // The names of end joints to remove. To remove a whole finger, name each of its joints.
  std::vector<std::string> remove_joints;
  // Whether to leave out every End Site. Many programs need them, to draw the last bones.
  bool remove_end_sites = false;
  // Lists for joints by name, which don't apply to those below. The last one for a name wins.
  std::vector<JointOrders> joint_orders;
  // The most decimals, from 0 to 6, that an offset, a position or an angle is written with. The
  // tolerance still holds, so a take is refused if these are too few to keep its joints in place.
  std::optional<std::int64_t> decimals;
};

// mocap.h explains each cause.
enum class Cause : mocap_Cause {
  bad_header = mocap_Cause_bad_header,
  wrong_frame_count = mocap_Cause_wrong_frame_count,
  missing_values = mocap_Cause_missing_values,
  extra_values = mocap_Cause_extra_values,
  not_a_number = mocap_Cause_not_a_number,
  too_large = mocap_Cause_too_large,
  unknown_joint = mocap_Cause_unknown_joint,
  not_removable = mocap_Cause_not_removable,
  beyond_tolerance = mocap_Cause_beyond_tolerance,
};

// Lines, columns and frames all count from 1. A column counts bytes.
struct Place {
  std::int64_t line, column;
};

struct Problem {
  Cause cause;
  std::optional<Place> place;
  std::optional<std::int64_t> frame;
  std::string message;

  // Returns the message, after the place and the frame if it has them.
  std::string text() const {
    std::string text;
    if (place) {
      text += "line " + std::to_string(place->line);
      text += ", column " + std::to_string(place->column) + ": ";
    }
    if (frame) text += "frame " + std::to_string(*frame) + ": ";
    return text + message;
  }
};

// Thrown for a take that can't be converted. what() describes the first of its problems.
struct Refused : std::runtime_error {
  explicit Refused(std::vector<Problem> all)
      : std::runtime_error(all.at(0).text()), problems(std::move(all)) {}
  std::vector<Problem> problems;
};

// No joint or End Site is delivered further than this from where it was, to within a millionth of a
// millimetre. So Converted::drift_mm can be over it by that much.
inline const double tolerance_mm = mocap_tolerance_mm;

// A joint that swings. It does so in a frame when its step, the largest change of any of its
// written angles, is over 10 degrees, and over five times the angle that the joint really turned.
struct Swing {
  std::string name;          // Byte for byte.
  std::string label;         // The name as a refusal would show it, which is safe to print.
  std::int64_t first_frame;  // The first frame in which it swings, counting from 1.
  std::int64_t frame_count;  // The number of frames in which it swings.
  double largest_step;       // Its largest step in those frames, in degrees.
};

// The order that a joint got.
struct ChosenOrder {
  std::string name;   // Byte for byte.
  std::string label;  // The name as a refusal would show it, which is safe to print.
  RotationOrder order;
  bool is_first;  // Whether that was the first on its list, once keep and any are spelled out.
};

struct Converted {
  std::string bvh;
  std::int64_t frame_count;
  double drift_mm;                  // The furthest that any joint or End Site moved.
  std::vector<Swing> swings;        // One for each joint that swings, in the tree's order.
  std::vector<ChosenOrder> orders;  // One for each joint that rotates, in the tree's order.
};

namespace detail {

// Owns all the memory of one call, including its result. It has to be hidden, as mocap_Heap is.
struct [[gnu::visibility("hidden")]] Heap {
  Heap() = default;
  Heap(const Heap &) = delete;
  Heap &operator=(const Heap &) = delete;
  ~Heap() { mocap_free_heap(&raw); }
  mocap_Heap raw{};
};

inline void throw_if_stopped(mocap_TryStatus status) {
  if (status == mocap_OUT_OF_MEMORY) throw std::bad_alloc();
  if (status != mocap_RETURNED) throw std::logic_error(mocap_stopped());
}

inline mocap_Bytes to_c(std::string_view text) {
  return {reinterpret_cast<const std::uint8_t *>(text.data()), text.size()};
}

// A list whose capacity is 0 is only borrowed, so the library never writes to it.
inline mocap_U8List lend(const std::string &name) {
  return {const_cast<std::uint8_t *>(to_c(name).data), name.size(), 0};
}

inline mocap_Space to_c(Space space) { return {mocap_Unit(space.unit), mocap_Axis(space.up)}; }

inline std::vector<mocap_OrderEntry> to_c(const OrderList &list) {
  std::vector<mocap_OrderEntry> entries;
  for (const OrderEntry &entry : list.entries) {
    mocap_OrderEntry raw{};
    if (auto order = std::get_if<RotationOrder>(&entry)) {
      raw.kind = mocap_OrderEntry_order;
      raw.order = mocap_RotationOrder(*order);
    } else {
      raw.kind = std::holds_alternative<Keep>(entry) ? mocap_OrderEntry_keep : mocap_OrderEntry_any;
    }
    entries.push_back(raw);
  }
  return entries;
}

inline std::string from_c(const mocap_U8List &bytes) {
  return {reinterpret_cast<const char *>(bytes.data), bytes.size};
}

inline std::vector<Swing> from_c(const mocap_SwingList &list) {
  std::vector<Swing> swings;
  for (std::size_t i = 0; i < list.size; i++) {
    const mocap_Swing &raw = list.data[i];
    swings.push_back({from_c(raw.name), {raw.label.data, raw.label.size}, raw.first_frame,
                      raw.frame_count, raw.largest_step});
  }
  return swings;
}

inline std::vector<ChosenOrder> from_c(const mocap_ChosenOrderList &list) {
  std::vector<ChosenOrder> orders;
  for (std::size_t i = 0; i < list.size; i++) {
    const mocap_ChosenOrder &raw = list.data[i];
    orders.push_back({from_c(raw.name), {raw.label.data, raw.label.size}, RotationOrder(raw.order),
                      raw.is_first});
  }
  return orders;
}

inline std::vector<Problem> from_c(const mocap_ProblemList &list) {
  std::vector<Problem> problems;
  for (std::size_t i = 0; i < list.size; i++) {
    const mocap_Problem &raw = list.data[i];
    Problem problem{Cause(raw.cause), {}, {}, {raw.message.data, raw.message.size}};
    if (raw.place.is_some) problem.place = Place{raw.place.value.line, raw.place.value.column};
    if (raw.frame.is_some) problem.frame = raw.frame.value;
    problems.push_back(std::move(problem));
  }
  return problems;
}

}  // namespace detail

// Returns the take in the conventions that `options` asks for, or throws Refused. It may also throw
// std::bad_alloc, or std::logic_error for an empty list of orders, or for an enum or a number of
// decimals that's out of range.
inline Converted convert(std::string_view bvh, const Options &options) {
  std::vector<mocap_U8List> names;
  for (const std::string &name : options.remove_joints) names.push_back(detail::lend(name));

  // These own the entries that `raw` points to. Growing a deque doesn't move what it holds.
  std::vector<mocap_OrderEntry> general = detail::to_c(options.rotation_order);
  std::deque<std::vector<mocap_OrderEntry>> own_entries;
  std::vector<mocap_JointOrders> own;
  for (const JointOrders &joint : options.joint_orders) {
    std::vector<mocap_OrderEntry> &entries = own_entries.emplace_back(detail::to_c(joint.orders));
    own.push_back({detail::lend(joint.name), {entries.data(), entries.size(), 0}});
  }

  mocap_Options raw{};
  raw.source = detail::to_c(options.source);
  raw.target = detail::to_c(options.target);
  raw.rotation_order = {general.data(), general.size(), 0};
  raw.joint_orders = {own.data(), own.size(), 0};
  raw.remove_joints = {names.data(), names.size(), 0};
  raw.remove_end_sites = options.remove_end_sites;
  if (options.decimals) raw.decimals = {true, *options.decimals};

  detail::Heap heap;
  mocap_ConvertedOrRefusal result;
  detail::throw_if_stopped(mocap_try_convert(&heap.raw, detail::to_c(bvh), &raw, &result));
  if (result.kind == mocap_ConvertedOrRefusal_failed) {
    throw Refused(detail::from_c(result.failed.problems));
  }

  return {detail::from_c(result.ok.bvh), result.ok.frame_count, result.ok.drift_mm,
          detail::from_c(result.ok.swings), detail::from_c(result.ok.orders)};
}

// Returns what's wrong with a take's text, which is nothing if it's sound.
inline std::vector<Problem> check(std::string_view bvh) {
  detail::Heap heap;
  mocap_ProblemList problems;
  detail::throw_if_stopped(mocap_try_check(&heap.raw, detail::to_c(bvh), &problems));
  return detail::from_c(problems);
}

}  // namespace mocap
