// A plain BVH player for the tests. It shares no code with the library, and uses quaternions where
// the library uses matrices, so the two are unlikely to make the same mistake.
#pragma once

#include <array>
#include <cmath>
#include <cstdlib>
#include <sstream>
#include <string>
#include <vector>

namespace reference {

using Vector = std::array<double, 3>;

struct Quaternion {
  double w, x, y, z;

  Quaternion operator*(const Quaternion &b) const {
    return {w * b.w - x * b.x - y * b.y - z * b.z, w * b.x + x * b.w + y * b.z - z * b.y,
            w * b.y - x * b.z + y * b.w + z * b.x, w * b.z + x * b.y - y * b.x + z * b.w};
  }

  Quaternion inverse() const { return {w, -x, -y, -z}; }

  Vector rotate(const Vector &v) const {
    Quaternion q = *this * Quaternion{0, v[0], v[1], v[2]} * inverse();
    return {q.x, q.y, q.z};
  }
};

inline Quaternion about(char axis, double degrees) {
  double half = degrees * M_PI / 360, s = std::sin(half);
  return {std::cos(half), axis == 'X' ? s : 0, axis == 'Y' ? s : 0, axis == 'Z' ? s : 0};
}

struct Node {
  std::string name;  // An End Site's is its parent's, with "/end".
  int parent;
  Vector offset;
  std::vector<std::string> channels;
};

struct Pose {
  Vector position;
  Quaternion rotation;
};

struct Take {
  std::vector<Node> nodes;
  std::size_t declared_frames = 0;
  std::vector<std::vector<double>> rows;

  explicit Take(const std::string &text) {
    std::istringstream in(text);
    std::string word;
    int open = -1;
    while (in >> word && word != "MOTION") {
      if (word == "ROOT" || word == "JOINT" || word == "End") {
        std::string name;
        in >> name;
        nodes.push_back({word == "End" ? nodes.at(open).name + "/end" : name, open, {}, {}});
        open = int(nodes.size()) - 1;
      } else if (word == "OFFSET") {
        for (double &value : nodes.at(open).offset) in >> value;
      } else if (word == "CHANNELS") {
        std::size_t count;
        in >> count;
        nodes.at(open).channels.resize(count);
        for (std::string &channel : nodes.at(open).channels) in >> channel;
      } else if (word == "}") {
        open = nodes.at(open).parent;
      }
    }

    in >> word >> declared_frames >> word >> word >> word >> std::ws;
    for (std::string line; std::getline(in, line);) {
      rows.emplace_back();
      char *end;
      for (const char *at = line.c_str();; at = end) {
        double value = std::strtod(at, &end);
        if (end == at) break;
        rows.back().push_back(value);
      }
    }
  }

  // A take with no frames has one pose, its rest pose, which its offsets alone give.
  std::size_t pose_count() const { return rows.empty() ? 1 : rows.size(); }

  // Returns each node's place in the scene. Some programs add a position channel to the joint's
  // offset, and others put it in the offset's place.
  std::vector<Pose> poses(std::size_t frame, bool adds_positions) const {
    std::vector<Pose> poses;
    std::size_t column = 0;
    for (const Node &node : nodes) {
      Pose pose = node.parent < 0 ? Pose{{0, 0, 0}, {1, 0, 0, 0}} : poses[node.parent];
      Quaternion local{1, 0, 0, 0};
      Vector shift = node.offset;
      for (const std::string &channel : node.channels) {
        if (rows.empty()) break;
        double value = rows.at(frame).at(column++), &along = shift[channel[0] - 'X'];
        if (channel[1] == 'r') local = local * about(channel[0], value);
        if (channel[1] == 'p') along = adds_positions ? along + value : value;
      }

      shift = pose.rotation.rotate(shift);
      for (int i = 0; i < 3; i++) pose.position[i] += shift[i];
      pose.rotation = pose.rotation * local;
      poses.push_back(pose);
    }
    return poses;
  }
};

}  // namespace reference
