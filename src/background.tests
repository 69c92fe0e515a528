import ./test_helpers/outlines { sample }

// Each step is an edit, an undo or a redo, and then a pause in which the exploration may finish.
test "a report is always about the conversation as it is now" (steps: [(u8, Bool); 8]) {
  changed = tasks.Notify.new()
  var app = App.new(sample(), max_states: 100)
  with Tray = Slots.new(changed) {
    tasks.cancel_when(
      () => {
        for (action, pauses) in steps {
          app.select(action % 9)
          match action % 3 {
            0 => app.undo()
            1 => app.nudge(:left)
            else => app.redo()
          }

          exchange(edit app)
          if pauses { _ = tasks.sleep(1ms) }
          exchange(edit app)
          if app.report() is some(report) { expect report == problems.check(app.talk.value, 100) }
        }

        _ = tasks.sleep(1m)
        exchange(edit app)
        expect app.report() == problems.check(app.talk.value, 100)
      },
      () => work(changed),
    )
  }
}

// Each step selects a line, makes an edit or waits for a route, with the two kinds of job in each
// other's way. Then there may be a pause.
test "a route is always to the selected line, in the conversation as it is now" (
  steps: [(u8, u8, Bool); 12],
) {
  changed = tasks.Notify.new()
  var app = App.new(sample(), max_states: 100)
  with Tray = Slots.new(changed) {
    tasks.cancel_when(
      () => {
        for (row, action, pauses) in steps {
          app.mode = :browsing
          app.notice.clear()
          app.select(row % 9)
          if action % 3 == 1 { app.nudge(:left) }
          if action % 3 == 2 { app.undo() }
          exchange(edit app)
          if action % 4 == 3 { continue }

          app.mode = :seeking
          exchange(edit app)
          if pauses { _ = tasks.sleep(1s) }
          exchange(edit app)
          if app.mode is :seeking {
            expect not pauses
          } else if directions.to_row(app.talk.value, app.cursor, 100) is :route(route) {
            expect app.mode is :playing(now) and now.play.steps()[..route.size] == route
          } else {
            expect app.notice == "#{app.talk.lines[app.cursor].id} can't be reached."
          }
        }

        app.stop_seeking()
        exchange(edit app)
        _ = tasks.sleep(1m)
        exchange(edit app)
        expect app.report() == problems.check(app.talk.value, 100)
      },
      () => work(changed),
    )
  }
}
