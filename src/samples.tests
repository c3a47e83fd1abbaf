// The rigs, landings and motions that the tests share.

import vectors { vec3 }
import ./landing { Landing }
import ./motion { Motion }
import ./rig { Climber, Flyer, Pulley, Rig, Rope }

// A 60 kg flyer at 2 m and an 80 kg climber at 8 m, each straight below a frictionless pulley at
// 12 m. The rope is undamped, has 10,000 N for each metre of stretch, and is just not stretched.
pub fn plain_rig() -> Rig {
  Rig {
    flyer: Flyer {
      mass: 60.0,
      position: vec3(0.0, 0.0, 2.0),
      velocity: vec3(0.0, 0.0, 0.0),
      traction: 0.8,
      harness_limit: 6000.0,
    },
    pulleys: [
      Pulley { position: vec3(0.0, 0.0, 12.0), efficiency: 1.0, limit: 10_000.0 },
      Pulley { position: vec3(6.0, 0.0, 12.0), efficiency: 1.0, limit: 10_000.0 },
    ],
    rope: Rope { length: 20.0, stiffness: 200_000.0, damping: 0.0, limit: 8000.0 },
    climber: Climber {
      mass: 80.0,
      position: vec3(6.0, 0.0, 8.0),
      strength: 5000.0,
      acceleration: 2.0,
      harness_limit: 6000.0,
      ladder_limit: 9000.0,
    },
  }
}

// The rig in README.md. The flyer stands on the stage, and the rope is just tight.
pub fn readme_rig() -> Rig {
  Rig {
    flyer: Flyer {
      mass: 55.0,
      position: vec3(0.0, 0.0, 0.0),
      velocity: vec3(0.0, 0.0, 0.0),
      traction: 0.8,
      harness_limit: 3000.0,
    },
    pulleys: [
      Pulley { position: vec3(0.0, 0.0, 12.0), efficiency: 0.95, limit: 5000.0 },
      Pulley { position: vec3(7.0, 0.0, 12.0), efficiency: 0.95, limit: 5000.0 },
    ],
    rope: Rope { length: 22.0, stiffness: 150_000.0, damping: 0.3, limit: 4000.0 },
    climber: Climber {
      mass: 80.0,
      position: vec3(7.0, 0.0, 9.0),
      strength: 2000.0,
      acceleration: 2.0,
      harness_limit: 3000.0,
      ladder_limit: 5000.0,
    },
  }
}

// This asks only for a secure climber.
pub const any_landing = Landing {
  x: 0.0,
  y: 0.0,
  radius: F64.infinity(),
  max_height: F64.infinity(),
  max_speed: F64.infinity(),
  max_tension: F64.infinity(),
}

// This asks for nothing at all.
pub const reckless_landing = Landing { ..any_landing, allows_falling_climber: true }

// A performer at this height, who is going straight up at this velocity.
pub fn at_height(height: F64, rising: F64 = 0.0) -> Motion {
  Motion { position: vec3(0.0, 0.0, height), velocity: vec3(0.0, 0.0, rising) }
}
