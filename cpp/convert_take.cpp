// A small caller, which converts the take on its standard input.
#include <cstdio>
#include <iomanip>
#include <iostream>
#include <sstream>

#include "mocap.hpp"

using mocap::Axis;
using mocap::RotationOrder;
using mocap::Unit;

static const char usage[] =
    "usage: convert_take UNIT UP NEW_UNIT NEW_UP LIST [--order JOINT LIST]...\n"
    "                    [--remove JOINT]... [--remove-end-sites] [--decimals N]\n"
    "  UNIT is mm, cm, dm, m, in or ft, and UP is x, y or z.\n"
    "  LIST is one or more of xyz, xzy, yxz, yzx, zxy, zyx, keep and any, best first, as zxy,any.\n"
    "  N is from 0 to 6, and is the most decimals that an offset, a position or an angle gets.\n"
    "  It reads BVH from standard input, and writes BVH to standard output.\n";

struct BadArgument {
  std::string message;
};

template <class T>
static T choose(const std::string &word, const std::vector<std::pair<std::string, T>> &choices) {
  for (const auto &[name, value] : choices) {
    if (word == name) return value;
  }
  throw BadArgument{"didn't expect \"" + word + "\""};
}

static mocap::Space parse_space(const std::string &unit, const std::string &up) {
  return {choose<Unit>(unit, {{"mm", Unit::millimetres}, {"cm", Unit::centimetres},
                              {"dm", Unit::decimetres}, {"m", Unit::metres},
                              {"in", Unit::inches}, {"ft", Unit::feet}}),
          choose<Axis>(up, {{"x", Axis::x}, {"y", Axis::y}, {"z", Axis::z}})};
}

static const std::vector<std::pair<std::string, mocap::OrderEntry>> order_entries = {
    {"xyz", RotationOrder::xyz}, {"xzy", RotationOrder::xzy}, {"yxz", RotationOrder::yxz},
    {"yzx", RotationOrder::yzx}, {"zxy", RotationOrder::zxy}, {"zyx", RotationOrder::zyx},
    {"keep", mocap::keep},       {"any", mocap::any}};

static mocap::OrderList parse_orders(const std::string &text) {
  mocap::OrderList list;
  std::istringstream entries(text + ",");  // Without this comma, an empty last entry would be lost.
  for (std::string entry; std::getline(entries, entry, ',');) {
    list.entries.push_back(choose(entry, order_entries));
  }
  return list;
}

static int parse_decimals(const std::string &word) {
  if (word.size() == 1 && '0' <= word[0] && word[0] <= '6') return word[0] - '0';
  throw BadArgument{"didn't expect \"" + word + "\""};
}

static mocap::Options parse_options(const std::vector<std::string> &args) {
  if (args.size() < 5) throw BadArgument{"too few arguments"};
  mocap::Options options{parse_space(args[0], args[1]), parse_space(args[2], args[3]),
                         parse_orders(args[4])};

  for (std::size_t i = 5; i < args.size(); i++) {
    if (args[i] == "--remove-end-sites") {
      options.remove_end_sites = true;
    } else if (args[i] == "--remove") {
      if (++i == args.size()) throw BadArgument{"--remove needs a joint's name"};
      options.remove_joints.push_back(args[i]);
    } else if (args[i] == "--order") {
      if ((i += 2) >= args.size()) throw BadArgument{"--order needs a joint's name and a list"};
      options.joint_orders.push_back({args[i - 1], parse_orders(args[i])});
    } else if (args[i] == "--decimals") {
      if (++i == args.size()) throw BadArgument{"--decimals needs a number from 0 to 6"};
      options.decimals = parse_decimals(args[i]);
    } else {
      throw BadArgument{"didn't expect \"" + args[i] + "\""};
    }
  }
  return options;
}

static std::string read_input() {
  std::string text;
  char buffer[1 << 16];
  while (std::size_t size = std::fread(buffer, 1, sizeof buffer, stdin)) text.append(buffer, size);
  if (std::ferror(stdin)) throw std::runtime_error("can't read the take");
  return text;
}

static void print_order(const mocap::ChosenOrder &chosen) {
  for (const auto &[name, entry] : order_entries) {
    auto order = std::get_if<RotationOrder>(&entry);
    if (order && *order == chosen.order) {
      std::cerr << "order: " << chosen.label << ": " << name << "\n";
    }
  }
}

static void print_swing(const mocap::Swing &swing) {
  std::cerr << "swing: " << swing.label << ": first frame: " << swing.first_frame
            << ", frames: " << swing.frame_count << ", largest step: " << std::fixed
            << std::setprecision(1) << swing.largest_step << " degrees\n";
}

int main(int argc, char **argv) {
  try {
    mocap::Options options = parse_options({argv + 1, argv + argc});
    mocap::Converted take = mocap::convert(read_input(), options);
    if (!(std::cout << take.bvh << std::flush)) throw std::runtime_error("can't write the take");
    std::cerr << "frames: " << take.frame_count << ", largest drift: " << std::fixed
              << take.drift_mm << " mm\n";
    for (const mocap::ChosenOrder &chosen : take.orders) {
      if (!chosen.is_first) print_order(chosen);
    }
    for (const mocap::Swing &swing : take.swings) print_swing(swing);
    return 0;
  } catch (const BadArgument &bad) {
    std::cerr << bad.message << "\n" << usage;
    return 2;
  } catch (const mocap::Refused &refused) {
    for (const mocap::Problem &problem : refused.problems) std::cerr << problem.text() + "\n";
    return 1;
  } catch (const std::exception &error) {
    std::cerr << error.what() << "\n";
    return 1;
  }
}
