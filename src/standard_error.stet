// Keeps standard error for the program's own messages.
//
// The runtime denies a read if it can't tell where the name leads, even one that package.stet
// allows. It then writes that name to descriptor 2, past any provider of Log, and the name may be a
// key that was typed in the wrong place. Asking first doesn't help, since that's denied aloud too.
import exec
import net
import system { FsError }

// This is a port because the tests' simulated machine has no descriptors, and only a log.
pub port StandardError {
  // Returns the only way that's left to standard error. Whatever else is written there is dropped.
  take_over() -> Messages fails FsError
}

pub type Messages = stream(net.ConnId) | log

type Descriptor {}

default StandardError = Descriptor {}

Descriptor is StandardError {
  fn take_over(self) -> Messages fails FsError {
    claim if succeeds { result is :stream(_) and Net.close called }
    claim never panics

    kept = open()

    // Closing another connection to it puts /dev/null in the place of descriptor 2.
    Net.close(open().into_owner())
    :stream(kept)
  }
}

fn open() -> net.ConnId fails FsError {
  match Exec.standard_stream(:error) {
    :ok(stream) => stream
    :failed(reason) => fail reason
  }
}

// A message that can't be written is lost, and the exit code still gives the verdict.
pub fn Messages.write(self, message: Str) {
  claim Net.write.calls.size + Log.line.calls.size == 1
  claim before Net.write(_, bytes) { bytes == message.bytes + ['\n'] }
  claim before Log.line(line) { self is :log and line == system.unquoted_line(message) }

  match self {
    :stream(stream) => _ = Net.write(stream, "{message}\n")
    :log => Log.line(system.unquoted_line(message))
  }
}
