// Keeps standard error for the program's own messages.
//
// The runtime denies a read if it can't tell where the name leads, even one that package.stet
// allows. It then writes that name to descriptor 2, past any provider of Log, and the name may be a
// key that was typed in the wrong place. Asking first doesn't help, since that's denied aloud too.
import exec
import net
import system { FsError }

// With no stream, messages go to the log.
pub type Messages { stream: net.ConnId? }

// Returns the only way that's left to standard error. Whatever else is written there is dropped.
pub fn take_over() -> Messages fails FsError {
  // A folder isn't a stream, and shows nothing. Nor has the tests' simulated machine got one.
  kept = open() catch :invalid { return Messages { stream: none } }

  // Closing one connection puts /dev/null in the place of descriptor 2, and leaves the other open.
  Net.close(open().into_owner())
  Messages { stream: kept }
}

fn open() -> net.ConnId fails FsError {
  match Exec.standard_stream(:error) {
    :ok(stream) => stream
    :failed(reason) => fail reason
  }
}

// A message that can't be written is lost, and the exit code still gives the verdict.
pub fn Messages.write(self, message: Str) {
  claim Net.write.calls.size + Log.line.calls.size == 1
  claim before Net.write(_, bytes) { bytes == message.bytes + ['\n'] }
  claim before Log.line(line) { @stream is none and line == system.unquoted_line(message) }

  match @stream {
    some(stream) => _ = Net.write(stream, "{message}\n")
    none => Log.line(system.unquoted_line(message))
  }
}
