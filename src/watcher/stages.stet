// Starts each stage afresh, when the stages are run one by one.
part of watcher

// Takes a stage's sources as they are now for its starting point. Call `advance` once it has begun.
pub fn Watcher.prepare(edit self, stage: Size) {
  claim every Inotify.take_records() returned taken {
    if tells_of_loss(taken) { @ledger.has_lost_events() }
  }

  @ledger.advance(stage, :starting)
  turn = @ledger.turn_of(stage)
  var pending: List<Text> = ["/"]
  while pending.pop() is some(folder) {
    // This shortens the proof.
    invariant @ledger.remembers(old @ledger)

    if not @ledger.plan.consumers_of_folder(folder).has(stage) { continue }

    // A folder that was moved into a new one may have been left without a watch.
    @watch_tree(folder)
    if not @watches.covers(folder) { continue }
    @list(folder, :before_turn(turn), edit pending)
  }

  // What's left over counts as after the start. The listing has made many events of its own, so a
  // second, quick round leaves less.
  @catch_up()
  @catch_up()
  for input in copy @ledger.plan.stages[stage].inputs {
    // So does this.
    invariant @ledger.remembers(old @ledger)

    @check_route(stage, input.listed)
  }
}

pub fn Watcher.advance(edit self, stage: Size, progress: Progress) {
  @ledger.advance(stage, progress)
}
