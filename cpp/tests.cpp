// Tests the library as the stage's exporter would call it. It runs in the project's folder.
#include <fstream>
#include <future>
#include <sstream>

#include "expect.hpp"
#include "mocap.hpp"

using mocap::Axis;
using mocap::Cause;
using mocap::RotationOrder;
using mocap::Unit;

static std::string sample(const std::string &name) {
  std::ifstream file("samples/" + name, std::ios::binary);
  EXPECT(file);
  std::ostringstream text;
  text << file.rdbuf();
  return text.str();
}

static std::string replaced(std::string text, const std::string &before, const std::string &after) {
  return text.replace(text.find(before), before.size(), after);
}

// Returns the exception that a conversion throws, if it throws one of that type.
template <class Error>
static std::optional<Error> thrown(std::string_view bvh, const mocap::Options &options) {
  try {
    mocap::convert(bvh, options);
  } catch (const Error &error) {
    return error;
  }
  return std::nullopt;
}

static const mocap::Space stage{Unit::centimetres, Axis::y};
static const mocap::Options client{stage, {Unit::metres, Axis::z}, RotationOrder::xyz};

static void a_take_is_converted() {
  mocap::Converted take = mocap::convert(sample("leg.bvh"), client);
  EXPECT(take.frame_count == 2);
  EXPECT(0 < take.drift_mm && take.drift_mm < 0.0001 && mocap::tolerance_mm == 0.1);
  EXPECT(take.bvh.find("OFFSET 0 0 0.9\n") != std::string::npos);
  EXPECT(take.bvh.find("Xposition Xrotation Yrotation Zrotation\n") != std::string::npos);
  EXPECT(mocap::check(take.bvh).empty());
}

static void malformed_frames_are_located() {
  std::string damaged = replaced(replaced(sample("leg.bvh"), "0 0 0 0 0", "0 0"), "20", "\xff");
  auto refused = thrown<mocap::Refused>(damaged, client);
  EXPECT(refused && refused->problems.size() == 2 && mocap::check(damaged).size() == 2);
  EXPECT(std::string(refused->what()) ==
         "line 19, column 4: frame 1: expected 5 values, but found 2");

  const mocap::Problem &second = refused->problems[1];
  EXPECT(second.cause == Cause::not_a_number && second.frame == 2);
  EXPECT(second.place && second.place->line == 20 && second.place->column == 8);
}

// Returns the cause of a conversion's only problem.
static Cause cause_of(const std::string &bvh, const mocap::Options &options = client) {
  auto refused = thrown<mocap::Refused>(bvh, options);
  EXPECT(refused && refused->problems.size() == 1);
  return refused->problems[0].cause;
}

static void each_cause_has_its_own_name() {
  std::string leg = sample("leg.bvh");
  EXPECT(cause_of(replaced(leg, "ROOT", "BOOT")) == Cause::bad_header);
  EXPECT(cause_of(replaced(leg, "Frames: 2", "Frames: 3")) == Cause::wrong_frame_count);
  EXPECT(cause_of(replaced(leg, "20 30", "20")) == Cause::missing_values);
  EXPECT(cause_of(replaced(leg, "20 30", "20 25 30")) == Cause::extra_values);
  EXPECT(cause_of(replaced(leg, "20 30", "20 nan")) == Cause::not_a_number);
  EXPECT(cause_of(replaced(leg, "20 30", "20 3e38")) == Cause::too_large);
  EXPECT(cause_of(replaced(leg, "0 -45 0", "0 -45000000 0")) == Cause::beyond_tolerance);

  mocap::Options options = client;
  options.remove_joints = {"Tail"};
  EXPECT(cause_of(leg, options) == Cause::unknown_joint);
  options.remove_joints = {"Hips"};
  EXPECT(cause_of(leg, options) == Cause::not_removable);
}

// motion_tests.cpp ties each unit and order to its name, but it takes the axes by number.
static void each_axis_has_its_own_name() {
  auto has_hips_at = [](Axis up, const std::string &offset) {
    mocap::Options options{stage, {Unit::centimetres, up}, RotationOrder::xyz};
    return mocap::convert(sample("leg.bvh"), options).bvh.find(offset) != std::string::npos;
  };
  EXPECT(has_hips_at(Axis::x, "OFFSET 90 0 0\n"));
  EXPECT(has_hips_at(Axis::y, "OFFSET 0 90 0\n"));
  EXPECT(has_hips_at(Axis::z, "OFFSET 0 0 90\n"));
}

static void end_joints_are_removed() {
  mocap::Options options = client;
  options.remove_joints = {"Left Knee"};
  std::string text = mocap::convert(sample("leg.bvh"), options).bvh;
  EXPECT(text.find("Knee") == std::string::npos && text.find("End Site") != std::string::npos);

  options.remove_end_sites = true;
  EXPECT(mocap::convert(sample("leg.bvh"), options).bvh.find("End Site") == std::string::npos);

  options.remove_joints.push_back("");
  auto refused = thrown<mocap::Refused>(sample("leg.bvh"), options);
  EXPECT(refused && refused->problems[0].cause == Cause::unknown_joint);
  EXPECT(!refused->problems[0].place);
}

static void a_name_may_hold_any_byte() {
  std::string name("a\0\xff" "b", 4), take = replaced(sample("leg.bvh"), "Left Knee", name);
  EXPECT(mocap::convert(take, client).bvh.find("JOINT " + name + "\n") != std::string::npos);

  mocap::Options options = client;
  options.joint_orders = {{name, RotationOrder::zyx}};
  EXPECT(mocap::convert(take, options).bvh.find("3 Zrotation Yrotation") != std::string::npos);

  options.remove_joints = {name};
  EXPECT(mocap::convert(take, options).bvh.find("JOINT") == std::string::npos);
}

static void a_swing_has_the_name_and_a_safe_label() {
  std::string name("a\0\x1b{", 4), take = replaced(sample("leg.bvh"), "Hips", name);
  take = replaced(replaced(take, "0 0 0 0 0", "0 0 89 0 0"), "10 20 30", "30.5 89 -30");
  auto swings = mocap::convert(take, {stage, stage, RotationOrder::zxy}).swings;
  EXPECT(swings.size() == 1 && swings[0].name == name && swings[0].label == "a??{");
  EXPECT(swings[0].first_frame == 2 && swings[0].frame_count == 1);
  EXPECT(swings[0].largest_step == 30.5);
}

static void a_chosen_order_has_the_name_and_a_safe_label() {
  std::string name("a\0\x1b{", 4), take = replaced(sample("leg.bvh"), "Hips", name);
  take = replaced(replaced(take, "0 0 0 0 0", "0 0 89 0 0"), "10 20 30", "30.5 89 -30");
  auto orders = mocap::convert(take, {stage, stage, {mocap::keep, RotationOrder::yzx}}).orders;
  EXPECT(orders.size() == 2 && orders[0].name == name && orders[0].label == "a??{");
  EXPECT(orders[0].order == RotationOrder::yzx && !orders[0].is_first);
  EXPECT(orders[1].name == "Left Knee" && orders[1].order == RotationOrder::xyz);
  EXPECT(orders[1].is_first);
}

static void no_text_is_a_bad_header() {
  auto refused = thrown<mocap::Refused>(std::string_view(), client);
  EXPECT(refused && refused->problems[0].cause == Cause::bad_header && !refused->problems[0].frame);
}

static void a_bad_enum_throws_and_the_next_call_works() {
  mocap::Options bad = client;
  bad.target.unit = Unit(99);
  EXPECT(thrown<std::logic_error>(sample("leg.bvh"), bad));
  EXPECT(mocap::convert(sample("leg.bvh"), client).frame_count == 2);
}

static void one_order_is_set_and_read_as_an_order() {
  mocap::Options options = client;
  options.rotation_order = RotationOrder::yzx;
  EXPECT(options.rotation_order == RotationOrder::yzx);
  std::string text = mocap::convert(sample("leg.bvh"), options).bvh;
  EXPECT(text.find("CHANNELS 3 Yrotation Zrotation Xrotation\n") != std::string::npos);
}

static void a_bad_list_of_orders_throws() {
  for (const mocap::OrderList &list :
       {mocap::OrderList{}, {RotationOrder(6)}, {mocap::any, RotationOrder(99)}}) {
    EXPECT(thrown<std::logic_error>(sample("leg.bvh"), {stage, stage, list}));

    // It's refused even if a later list replaces it.
    mocap::Options options = client;
    options.joint_orders = {{"Hips", list}, {"Hips", {mocap::keep}}};
    EXPECT(thrown<std::logic_error>(sample("leg.bvh"), options));
  }
}

static void fewer_decimals_are_delivered_or_refused() {
  mocap::Options options{stage, stage, RotationOrder::xyz};
  options.decimals = 4;
  std::string text = mocap::convert(sample("leg.bvh"), options).bvh;
  EXPECT(text.find("\n2.5 14.1306 32.9453 11.2123 -45 0 0\n") != std::string::npos);

  options.decimals = 0;
  EXPECT(cause_of(sample("leg.bvh"), options) == Cause::beyond_tolerance);
}

static void a_bad_number_of_decimals_throws() {
  for (std::int64_t decimals : {-1LL, 7LL, 256LL + 4, (1LL << 32) + 4}) {
    mocap::Options options = client;
    options.decimals = decimals;
    EXPECT(thrown<std::logic_error>(sample("leg.bvh"), options));
    EXPECT(thrown<std::logic_error>("", options));
  }
}

static void threads_convert_at_once() {
  std::string leg = sample("leg.bvh"), expected = mocap::convert(leg, client).bvh;
  std::vector<std::future<bool>> threads;
  for (int i = 0; i < 4; i++) {
    threads.push_back(std::async(std::launch::async, [&] {
      for (int n = 0; n < 500; n++) {
        if (mocap::convert(leg, client).bvh != expected) return false;
      }
      return true;
    }));
  }
  for (auto &thread : threads) EXPECT(thread.get());
}

int main() {
  a_take_is_converted();
  malformed_frames_are_located();
  each_cause_has_its_own_name();
  each_axis_has_its_own_name();
  end_joints_are_removed();
  a_name_may_hold_any_byte();
  a_swing_has_the_name_and_a_safe_label();
  a_chosen_order_has_the_name_and_a_safe_label();
  no_text_is_a_bad_header();
  a_bad_enum_throws_and_the_next_call_works();
  one_order_is_set_and_read_as_an_order();
  a_bad_list_of_orders_throws();
  fewer_decimals_are_delivered_or_refused();
  a_bad_number_of_decimals_throws();
  threads_convert_at_once();
  std::puts("The C++ tests passed.");
}
