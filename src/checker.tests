import ./outlines { tavern }

// Each step is an edit, an undo or a redo, and then a pause in which the exploration may finish.
test "a report is always about the conversation as it is now" (steps: [(u8, Bool); 8]) {
  changed = tasks.Notify.new()
  var app = App.new(tavern())
  with Tray = Slots.new(changed) {
    tasks.cancel_when(
      () => {
        for (action, pauses) in steps {
          app.select(action % 9)
          match action % 3 {
            0 => app.undo()
            1 => app.nudge(:left)
            else => app.redo()
          }

          exchange(edit app)
          if pauses { _ = tasks.sleep(1ms) }
          exchange(edit app)
          if app.report() is some(report) { expect report == problems.check(app.talk.value, 100) }
        }

        _ = tasks.sleep(1m)
        exchange(edit app)
        expect app.report() == problems.check(app.talk.value, 100)
      },
      () => work(changed, 100),
    )
  }
}
