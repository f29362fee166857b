// Works out what a take should be with fewer decimals, from the digits of its unrounded text.
#pragma once

#include "motion_checks.hpp"

namespace motion {

// Spells a count of last decimal places as the library should, so 1050 with three decimals is 1.05.
inline std::string spelled(long long count, std::size_t decimals) {
  std::string text = std::to_string(std::abs(count));
  if (text.size() <= decimals) text.insert(0, decimals + 1 - text.size(), '0');
  text.insert(text.size() - decimals, ".");
  while (text.back() == '0') text.pop_back();
  if (text.back() == '.') text.pop_back();
  return count < 0 ? "-" + text : text;
}

// Returns the text with its offsets and its rows rounded, by working on their digits.
inline std::string rounded_by_hand(const std::string &bvh, std::size_t decimals) {
  auto rounded = [&](const std::string &word) {
    std::size_t point = word.find('.'), end = point + 1 + decimals;
    if (point == std::string::npos || word.size() <= end) return word;

    std::string kept = word.substr(0, point) + word.substr(point + 1, decimals);
    long long count = std::abs(std::stoll(kept)) + (word[end] >= '5');
    return spelled(word[0] == '-' ? -count : count, decimals);
  };

  std::string text;
  for (std::size_t start = 0, end; start < bvh.size(); start = end + 1) {
    end = bvh.find_first_of(" \n", start);
    std::string word = bvh.substr(start, end - start);
    bool is_frame_time = start >= 6 && bvh.compare(start - 6, 6, "Time: ") == 0;
    text += (is_frame_time ? word : rounded(word)) + bvh[end];
  }
  return text;
}

// The same, except where a middle angle is a right angle, and it takes another last digit in the
// last angle to keep the joint's pose.
inline std::string rounded_keeping_poses(const std::string &bvh, int decimals) {
  std::string text = rounded_by_hand(bvh, decimals);
  Take full(bvh), take(text);
  double place = std::pow(10, -decimals);
  for (const Joint &joint : rotating_joints(take)) {
    for (std::size_t frame = 0; frame < take.rows.size(); frame++) {
      double *was = &full.rows[frame][joint.column], *now = &take.rows[frame][joint.column];
      if (std::remainder(was[1] - 90, 180) != 0) continue;

      Quaternion pose = rotation_of(joint.axes, was);
      for (double last : {now[2] - place, now[2] + place}) {
        if (gap_between(pose, rotation_of(joint.axes, now[0], now[1], last)) < 1e-10) now[2] = last;
      }
    }
  }

  text.resize(text.find('\n', text.find("Frame Time:")) + 1);
  for (const auto &row : take.rows) {
    for (double value : row) text += spelled(std::llround(value / place), decimals) + " ";
    text.back() = '\n';
  }
  return text;
}

}  // namespace motion
