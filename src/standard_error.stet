// Keeps standard error for the program's own messages.
//
// The runtime denies a read if it can't tell where the name leads, even one that package.stet
// allows. It then writes that name to descriptor 2, past any provider of Log, and the name may be a
// key that was typed in the wrong place. Asking first doesn't help, since that's denied aloud too.
// So descriptor 2 is pointed at /dev/null. On a system with no /dev/null, the name still shows.
import exec
import net
import system { FsError }

// This is a port because the tests' simulated machine has no descriptors, and only a log.
pub port StandardError {
  // Returns the only way that's left to standard error. Whatever else is written there is dropped.
  take_over() -> Messages fails FsError
}

// Where the program's messages go once standard error has been taken over.
pub type Messages =
  | stream(net.ConnId)  // The built program always gets this.
  | log                 // Only the tests' provider, in main.tests, ever makes this.

// The provider that the built program uses, which works on the process's real descriptors.
type RealStandardError {}

default StandardError = RealStandardError {}

RealStandardError is StandardError {
  fn take_over(self) -> Messages fails FsError {
    claim if succeeds { result is :stream(_) and Net.close called }
    claim never panics

    // When one of these duplicates is closed, the runtime also puts /dev/null in the place of
    // descriptor 2, and the other still leads to the real standard error. So one is made just to be
    // closed. `kept` has to be made before that, or it would be a duplicate of /dev/null.
    kept = duplicate_descriptor_2()
    spare = duplicate_descriptor_2()
    Net.close(spare.into_owner())
    :stream(kept)
  }
}

// Opens a new descriptor that leads wherever descriptor 2 does now. A ConnId doesn't own it, so it
// stays open until the program ends, unless it's closed by way of `into_owner`.
fn duplicate_descriptor_2() -> net.ConnId fails FsError {
  match Exec.standard_stream(:error) {
    :ok(stream) => stream
    :failed(reason) => fail reason
  }
}

// A message that can't be written is lost, and the exit code still gives the verdict.
pub fn Messages.write(self, message: Str) {
  claim Net.write.calls.size + Log.line.calls.size == 1
  claim before Net.write(_, bytes) { bytes == message.bytes + ['\n'] }
  claim before Log.line(line) { self is :log and line == system.unquoted_line(message) }

  match self {
    :stream(stream) => _ = Net.write(stream, "{message}\n")
    :log => Log.line(system.unquoted_line(message))
  }
}
