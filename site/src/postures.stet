// How someone holds their arms and legs.
import ./geometry { degree, mix }

// The angles of a limb's upper and lower halves, in degrees. 0 is straight down, and 90 points the
// way that its owner is facing.
pub data Limb { upper: F64, lower: F64 }

pub data Posture { front_arm: Limb, back_arm: Limb, front_leg: Limb, back_leg: Limb, lift: F64 }

// What someone is doing at the moment that a frame catches them.
pub type Pose = standing | waving | cheering | hands_on_hips | strolling | jumping

pub fn Pose.posture(self) -> Posture {
  match self {
    :standing => posture(limb(14.0, 6.0), limb(-14.0, -6.0), limb(4.0, 0.0), limb(-4.0, 0.0))
    :waving => posture(limb(110.0, 168.0), limb(-14.0, -6.0), limb(6.0, 0.0), limb(-6.0, 0.0))
    :cheering => posture(limb(138.0, 165.0), limb(-138.0, -165.0), limb(9.0, 6.0), limb(-9.0, -6.0))
    :hands_on_hips =>
      posture(limb(42.0, -42.0), limb(-42.0, 42.0), limb(9.0, 6.0), limb(-9.0, -6.0))
    :strolling => posture(limb(25.0, 70.0), limb(-35.0, -10.0), limb(22.0, 8.0), limb(-12.0, -30.0))
    :jumping => posture(
      limb(125.0, 160.0),
      limb(-125.0, -160.0),
      limb(38.0, -25.0),
      limb(-8.0, -60.0),
      lift: 10.0,
    )
  }
}

// A run, which repeats each time that `phase` goes round a circle.
pub fn running(phase: F64) -> Posture {
  swing = phase.sin()
  posture(
    limb(20.0 - 45.0 * swing, 85.0 - 45.0 * swing),
    limb(-20.0 + 45.0 * swing, 35.0 + 45.0 * swing),
    limb(10.0 + 38.0 * swing, -20.0 + 42.0 * swing),
    limb(10.0 - 38.0 * swing, -20.0 - 42.0 * swing),
    lift: 4.0 * swing.abs(),
  )
}

pub fn Posture.toward(self, other: Posture, share: F64) -> Posture {
  Posture {
    front_arm: @front_arm.toward(other.front_arm, share),
    back_arm: @back_arm.toward(other.back_arm, share),
    front_leg: @front_leg.toward(other.front_leg, share),
    back_leg: @back_leg.toward(other.back_leg, share),
    lift: mix(@lift, other.lift, share),
  }
}

// How far down a limb reaches, as a share of its length.
pub fn Limb.drop(self) -> F64 { ((@upper * degree).cos() + (@lower * degree).cos()) / 2.0 }

fn Limb.toward(self, other: Limb, share: F64) -> Limb {
  limb(mix(@upper, other.upper, share), mix(@lower, other.lower, share))
}

fn limb(upper: F64, lower: F64) -> Limb { Limb { upper, lower } }

fn posture(
  front_arm: Limb,
  back_arm: Limb,
  front_leg: Limb,
  back_leg: Limb,
  lift: F64 = 0.0,
) -> Posture {
  Posture { front_arm, back_arm, front_leg, back_leg, lift }
}
