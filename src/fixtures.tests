import ./places { Place }
import ./plan { Generated, Input, Output, Plan, Stage }
import ./schedule { Command, Schedule }

// These three list paths that don't exist yet, and so may be files or folders.
pub fn input(path: Str) -> Input { Input { listed: path, path, found: :missing } }
pub fn output(path: Str) -> Output { Output { path, found: :missing } }

pub fn generated(base: Str, pattern: Str = "") -> Generated {
  place = if pattern.is_empty() { Place.at(base) } else { Place.matching(base, pattern) }
  Generated { place, found_at_base: :missing }
}

pub fn firmware() -> Plan {
  kernel = Stage {
    name: "kernel",
    inputs: [input("/fw/linux"), input("/fw/include")],
    outputs: [output("/fw/out/kernel")],
    generated: [generated("/fw/linux", "**/*.o"), generated("/fw/include/version.h")],
  }

  apps = Stage {
    name: "apps",
    inputs: [input("/fw/apps"), input("/fw/include")],
    outputs: [output("/fw/out/apps")],
  }

  image = Stage {
    name: "image",
    inputs: [input("/fw/rootfs"), input("/fw/out/apps")],
    origins: [0],
  }

  Plan { stages: [kernel, apps, image], ignored: [Place.matching("/fw", "**/.git")] }
}

pub fn one_command() -> Schedule { :one_command(Command { program: "make", arguments: [] }) }

// It has steps for the firmware's stages.
pub fn by_stage(left_out: [Size] = []) -> Schedule {
  :by_stage(List.filled_by(3, stage => if left_out.has(stage) { :leave_out } else { :run("make") }))
}
