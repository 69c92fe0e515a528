import sockets { FakeSignals }
import system { FakeDisk, FakeEnv, FakeLog, FakeStdin, FakeStdout }
import unix { FakeTerminal }
import server/scenarios { start_command }
import ./test_helpers/keys { ctrl_c }
import ./test_helpers/machine { on_machine }

type WayOut = q | ctrl_c | sigterm

// The simulated machine doesn't show a terminal's mode, so this runs main on separate fakes.
test "the terminal's mode is put back on leaving"
    with Env = FakeEnv { arguments: ["inn"], trusts_arguments: true },
      Log = FakeLog.new(),
      Signals = FakeSignals.new(),
      Stdin = FakeStdin { input: [], stays_open: true },
      Stdout, Console = FakeStdout.new(),
      Terminal = FakeTerminal.new(),
      Fs, Disk, FileInfo, FileControl = FakeDisk.new() {
  run_as_written()  // If the key or the signal were lost, the editor would rightly keep running.
  way = each(WayOut.all)
  match way {
    :q => Stdin.after(1s, "q")
    :ctrl_c => Stdin.after(1s, ctrl_c)
    :sigterm => Signals.after(1s, :term)
  }

  expect main() == if way is :q { 0 } else { 130 }
  expect Signals.exit_signal == if way is :sigterm { :term } else { none }
  expect Terminal.set_input_mode.calls.any(call => call.args.mode is not :normal)
  expect Terminal.mode is :normal
}

test "it says so if there's no terminal" with scenarios {
  on_machine(() => {
    editor = start_command("inn")
    expect editor.wait_for_exit(10s) == 1 and editor.stderr().contains("can't use the terminal")
  })
}
