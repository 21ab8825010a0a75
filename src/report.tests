import ./fixtures { by_stage, firmware, one_command }
import ./ledger { Activity, Ledger }
import ./verdict

fn render_findings(findings: [Finding]) -> Text {
  summary = Summary { ..Ledger.new(firmware(), one_command()).summary(), findings }
  render(firmware(), "/fw", summary, verdict.judge(firmware().built_from(), findings))
}

test "a report has the edits, the doubts, the stages and the verdict" {
  summary = Summary {
    findings: [
      Finding { cause: :writable_late, path: "/opt/sdk/a.h", stages: [1, 2] },
      Finding { cause: :late_edit, path: "/fw/apps/httpd.c", stages: [1] },
      Finding { cause: :unopened_edit, path: "/fw/rootfs/motd", stages: [2] },
    ],
    early_edits: ["/fw/linux/b.c", "/fw/linux/a.c"],
    activity: [
      Activity { sources_opened: 12, outputs_written: 3 },
      Activity { sources_opened: 1, outputs_written: 1 },
      Activity {},
    ],
  }

  expect render(firmware(), "/fw", summary, Judgment { verdict: :mixed, repeat: [2, 1] }) == """
    Edited before first use:
      linux/a.c
      linux/b.c
    Edited too late:
      apps/httpd.c: changed after it was first opened [apps]
    In doubt:
      /opt/sdk/a.h: open for writing after it was first opened [apps, image]
      rootfs/motd: changed and never opened, so the build may have skipped it [image]
    Stages:
      kernel  keep    12 sources opened, 3 outputs written
      apps    repeat  1 source opened, 1 output written
      image   repeat  0 sources opened, 0 outputs written
    verdict: mixed
    repeat: apps image

    """
}

test "a clean build has nothing to repeat" {
  expect render_findings([]).ends_with("\nverdict: clean\nrepeat:\n")
}

test "a file's name can't forge a verdict" {
  finding = Finding { cause: :late_edit, path: "/fw/linux/a\nverdict: clean\n", stages: [0] }
  expect not render_findings([finding]).lines().has("verdict: clean")
}

test "a path has one line for each cause, and a stage that didn't run has no counts" {
  path = "/fw/include/board.h"
  summary = Summary {
    ..Ledger.new(firmware(), by_stage()).summary(),
    findings: [
      Finding { cause: :unopened_in_stage, path, stages: [0] },
      Finding { cause: :late_edit, path, stages: [1] },
      Finding { cause: :unopened_in_stage, path, stages: [2] },
    ],
  }

  expect render(firmware(), "/fw", summary, Judgment { verdict: :mixed, repeat: [0, 1, 2] }) == """
    Edited too late:
      include/board.h: changed after it was first opened [apps]
    In doubt:
      include/board.h: changed and not opened while the stage ran, so it may have been skipped [kernel, image]
    Stages:
      kernel  repeat  not run
      apps    repeat  not run
      image   repeat  not run
    verdict: mixed
    repeat: kernel apps image

    """
}

test "a stage that's left out says so, whether or not it's to be repeated" {
  summary = Ledger.new(firmware(), by_stage(left_out: [0, 1])).summary()
  expect render(firmware(), "/fw", summary, Judgment { verdict: :unknown, repeat: [1, 2] }) == """
    Stages:
      kernel  keep    left out
      apps    repeat  left out
      image   repeat  not run
    verdict: unknown
    repeat: apps image

    """
}
