HIERARCHY
ROOT Hips
{
  OFFSET 0 90 0
  CHANNELS 4 Xposition Zrotation Xrotation Yrotation
  JOINT Left Knee
  {
    OFFSET 1.5 -4e1 +.5
    CHANNELS 1 Xrotation
    End Site
    {
      OFFSET 0 -45 0
    }
  }
}
MOTION
Frames: 2
Frame Time: 0.04
0 0 0 0 0
2.5 10 20 30 -45
