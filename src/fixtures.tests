import ./places { Place }
import ./plan { Plan, Stage }

pub fn firmware() -> Plan {
  kernel = Stage {
    name: "kernel",
    inputs: ["/fw/linux", "/fw/include"],
    outputs: ["/fw/out/kernel"],
    generated: [Place.matching("/fw/linux", "**/*.o"), Place.at("/fw/include/version.h")],
  }

  apps = Stage { name: "apps", inputs: ["/fw/apps", "/fw/include"], outputs: ["/fw/out/apps"] }
  image = Stage { name: "image", inputs: ["/fw/rootfs", "/fw/out/apps"], origins: [0] }
  Plan { stages: [kernel, apps, image], ignored: [Place.matching("/fw", "**/.git")] }
}
