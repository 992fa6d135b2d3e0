// Writes events in the format that calendar apps subscribe to (RFC 5545).
import zone

pub data Event {
  id: Text,
  starts: Moment,
  ends: Moment,
  summary: Text,
  location: Text,
  description: Text,
  is_canceled: Bool,
}

const max_line_bytes = 75

pub fn write(name: Str, events: [Event], now: Moment) -> Text {
  var lines: List<Text> = [
    "BEGIN:VCALENDAR",
    "VERSION:2.0",
    "PRODID:-//Hockey Week//EN",
    "X-WR-CALNAME:{escaped(name)}",
    "REFRESH-INTERVAL;VALUE=DURATION:PT1H",
  ]

  for event in events { lines.append(lines_of(event, now)) }
  lines.push("END:VCALENDAR")
  lines.map(line => folded(line)).join("")
}

fn lines_of(event: Event, now: Moment) -> List<Text> {
  [
    "BEGIN:VEVENT",
    "UID:{escaped(event.id)}",
    "DTSTAMP:{in_utc(now)}",
    "DTSTART:{in_utc(event.starts)}",
    "DTEND:{in_utc(event.ends)}",
    "SUMMARY:{escaped(event.summary)}",
    "LOCATION:{escaped(event.location)}",
    "DESCRIPTION:{escaped(event.description)}",
    if event.is_canceled { "STATUS:CANCELLED" } else { "STATUS:CONFIRMED" },
    "END:VEVENT",
  ]
}

fn in_utc(at: Moment) -> Text { zone.format("%Y%m%dT%H%M%SZ", at) }

// Without this, a line break in a coach's note could add events of its own.
fn escaped(text: Str) -> Text {
  var written = ""
  for c in text.chars {
    match c {
      '\\' | ';' | ',' => written.add("\\{c}")
      '\n' => written.add("\\n")
      else => if c >= ' ' and c != '\x7f' { written.push_char(c) }
    }
  }

  written
}

// A long line goes on in the next, after a space.
fn folded(line: Str) -> Text {
  var written = "", room = max_line_bytes
  for c in line.chars {
    piece = "{c}"
    if piece.size > room {
      written.add("\r\n ")
      room = max_line_bytes - 1
    }

    written.add(piece)
    room -= piece.size
  }

  written + "\r\n"
}

expect escaped("a,b;c\\d\r\nEND") == `a\,b\;c\\d\nEND`

test "any text unfolds as it was, from lines that aren't too long" (text: Text, repeats: u8) {
  line = escaped(text).repeat(repeats)
  expect folded(line).split_text("\r\n").list().all(part => part.size <= 75)
  expect folded(line).replace("\r\n ", "") == line + "\r\n"
}
