// Rigs that the tests share.

import vectors { vec3 }
import ./rig { Climber, Flyer, Pulley, Rig, Rope }

// A 60 kg flyer at 2 m and an 80 kg climber at 8 m, each straight below a frictionless pulley at
// 12 m. The rope is undamped, has 10,000 N for each metre of stretch, and is just not stretched.
pub fn plain_rig() -> Rig {
  Rig {
    flyer: Flyer {
      mass: 60.0,
      position: vec3(0.0, 0.0, 2.0),
      velocity: vec3(0.0, 0.0, 0.0),
      traction: 0.8,
      harness_limit: 6000.0,
    },
    pulleys: [
      Pulley { position: vec3(0.0, 0.0, 12.0), efficiency: 1.0, limit: 10_000.0 },
      Pulley { position: vec3(6.0, 0.0, 12.0), efficiency: 1.0, limit: 10_000.0 },
    ],
    rope: Rope { length: 20.0, stiffness: 200_000.0, damping: 0.0, limit: 8000.0 },
    climber: Climber {
      mass: 80.0,
      position: vec3(6.0, 0.0, 8.0),
      strength: 5000.0,
      acceleration: 2.0,
      harness_limit: 6000.0,
      ladder_limit: 9000.0,
    },
  }
}
