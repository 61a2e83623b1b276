import ./postures { Pose }
import ./shapes { bounds_of }

test "everyone stands on the ground unless they jump, and is narrow enough to cut around" {
  for who in Relative.all {
    for pose in Pose.all {
      bounds = bounds_of(body_of(who, pose.posture()))
      if pose == :jumping { expect bounds.bottom < -5.0 } else { expect bounds.bottom.abs() < 2.0 }
      expect bounds.width() < 90.0 and 40.0 < bounds.height() < 130.0
    }
  }
}
