// A connection's input, a line at a time. It goes on after the connection has ended, since a line
// that reached the server may be CPR.

import net
import tasks
import server/listener { Connection, EndReason }

// This doesn't count the LF or CRLF.
const max_line_size = 256

// Leftover input is fetched in small pieces, so that any amount fits in a connection's memory.
const piece_size = 4096

pub type Next =
  | line(List<u8>)
  | unfinished(List<u8>)  // The input ends with this, which has no newline and may be empty.
  | dropped               // A line was too long, or the task was canceled, so the rest is dropped.

pub type Input {
  pub readonly end_reason: EndReason? = none,  // why the connection ended, once it has
  leftover: List<u8> = [],                     // what's been fetched since then
  position: Size = 0,                          // where the next line of that begins
} where position <= leftover.size

pub fn Input.new() -> Input { Input {} }

pub fn Input.next(edit self, edit connection: Connection) -> Next {
  if @end_reason is not none { return @next_left_over(connection.socket) }

  line = connection.read_line(max_line_size) catch reason {
    // `read_line` gives no more now, but lines may be waiting in its buffer and in the system's.
    self = Input { end_reason: reason, leftover: copy connection.buffered() }
    connection.skip(@leftover.size)
    return @next_left_over(connection.socket)
  }

  :line(line)
}

// This does what `read_line` would. A line that's too long gets no reply from here, since a
// connection's goodbye goes by why it ended.
fn Input.next_left_over(edit self, socket: net.ConnId) -> Next {
  loop {
    (text, rest) = @leftover[@position..].cut('\n')
    line = copy (text.strip_suffix("\r") else text)
    if line.size > max_line_size { return :dropped }
    if rest is some(unread) {
      @position = @leftover.size - unread.size
      return if tasks.yield_now() { :line(line) } else { :dropped }
    }

    if not @fetch_more(socket) { return :unfinished(line) }
  }
}

// Returns false if nothing more has arrived.
fn Input.fetch_more(edit self, socket: net.ConnId) -> Bool {
  @leftover.remove_range(0, @position)
  @position = 0
  Net.read_some(socket, edit @leftover, piece_size) is :ok(count) and count > 0
}
