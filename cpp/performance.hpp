// Makes the takes that the motion tests convert.
#pragma once

#include <cmath>
#include <map>
#include <random>
#include <string>
#include <vector>

#include "mocap.hpp"

namespace motion {

using mocap::Axis;
using mocap::RotationOrder;
using mocap::Unit;

inline const std::map<Unit, double> millimetres_in = {
    {Unit::millimetres, 1}, {Unit::centimetres, 10}, {Unit::decimetres, 100},
    {Unit::metres, 1000},   {Unit::inches, 25.4},    {Unit::feet, 304.8}};

inline const std::map<RotationOrder, std::string> axes_of = {
    {RotationOrder::xyz, "XYZ"}, {RotationOrder::xzy, "XZY"}, {RotationOrder::yxz, "YXZ"},
    {RotationOrder::yzx, "YZX"}, {RotationOrder::zxy, "ZXY"}, {RotationOrder::zyx, "ZYX"}};

// Returns a take of a root and five limbs of twelve joints, named from L0J0 to L4J11, in every
// rotation order. Each angle winds steadily, wraps at 180 degrees, and at times is a right angle.
inline std::string performance(Unit unit, int frame_count) {
  std::mt19937 random(1);
  auto between = [&](double low, double high) { return low + (high - low) * random() / 0x1p32; };
  double mm = 1 / millimetres_in.at(unit);

  struct Curve {
    bool is_angle;
    double start, speed;
  };
  std::vector<Curve> curves;
  std::string text = "HIERARCHY\n";
  auto open = [&](const std::string &title, const std::string &moves, const std::string &turns) {
    text += title + "\n{\nOFFSET";
    for (int i = 0; i < 3; i++) text += " " + std::to_string(between(-120, 120) * mm);
    if (title != "End Site") text += "\nCHANNELS " + std::to_string(moves.size() + turns.size());
    for (char axis : moves) text += std::string(" ") + axis + "position";
    for (char axis : turns) text += std::string(" ") + axis + "rotation";
    for (std::size_t i = 0; i < moves.size() + turns.size(); i++) {
      curves.push_back({i >= moves.size(), between(-180, 180), between(-9, 9)});
    }
    text += "\n";
  };

  open("ROOT Hips", "XYZ", "ZXY");
  for (int limb = 0; limb < 5; limb++) {
    for (int joint = 0; joint < 12; joint++) {
      std::string turns = axes_of.at(RotationOrder((limb + joint) % 6));
      if (joint == 3) turns.resize(limb % 3);
      std::string name = "L" + std::to_string(limb) + "J" + std::to_string(joint);
      open("JOINT " + name, joint == 5 ? "ZY" : "", turns);
    }
    open("End Site", "", "");
    for (int i = 0; i < 13; i++) text += "}\n";
  }

  text += "}\nMOTION\nFrames: " + std::to_string(frame_count) + "\nFrame Time: 0.008333\n";
  for (int frame = 0; frame < frame_count; frame++) {
    for (const Curve &curve : curves) {
      double phase = curve.start + curve.speed * frame, angle = std::remainder(phase, 360);
      if (frame % 20 == 19) angle = 90 * std::round(angle / 90);
      text += std::to_string(curve.is_angle ? angle : 3000 * mm * std::sin(phase / 500)) + " ";
    }
    text += "\n";
  }
  return text;
}

}  // namespace motion
