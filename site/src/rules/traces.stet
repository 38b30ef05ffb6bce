// Decides which lines continue the entry above them.
import ./lines { Line }

// Says for each line whether it continues the one before.
pub fn continuations(lines: [Line]) -> List<Bool> {
  claim result.size == lines.size
  claim every i, line in lines {
    if line.role is :frame | :python_frame | :go_frame | :link { result[i] }
  }

  stamps_begin = where_stamps_begin(lines) else lines.size
  List.filled_by(lines.size, at => {
    is_in_trace(lines, at) or (at > stamps_begin and lines[at].stamp is none)
  })
}

// If most of a log's messages have a timestamp, then a line with none isn't a message of its own.
fn where_stamps_begin(lines: [Line]) -> Int? {
  stamped = lines.count(line => line.stamp is not none)
  bare = lines.count(line => line.stamp is none and line.role is :plain)
  if stamped >= bare { lines.find_where(line => line.stamp is not none) } else { none }
}

fn is_in_trace(lines: [Line], at: Int) -> Bool {
  is_bare = lines[at].stamp is none
  match lines[at].role {
    :frame | :python_frame | :go_frame | :link => true
    :blank => is_bare or lines.get(at + 1)?.role == :link
    :indented => is_bare or follows_python_frame(lines, at)
    :headline => follows_python_frame(lines, at) or opens_trace(lines, at)
    :plain => lines.get(at + 1)?.role == :go_frame or (is_bare and follows_python_frame(lines, at))
  }
}

// Python names the exception after the last frame, which may have a line of source under it.
fn follows_python_frame(lines: [Line], at: Int) -> Bool {
  frame = if lines.get(at - 1)?.role == :indented { at - 2 } else { at - 1 }
  lines.get(frame)?.role == :python_frame
}

// Straight after another trace's frames, a headline is a new error that had no message before it.
fn opens_trace(lines: [Line], at: Int) -> Bool {
  lines.get(at + 1)?.role == :frame and lines.get(at - 1)?.role != :frame
}
