// Reads a log from wherever it comes, off the page's thread.
import worker

import ../rules/logbook { Logbook }
import ../sample/sample
import ./viewer

pub const sample_lines = 200_000

// A log of this size takes about a gigabyte of memory, and a browser can't lay out a list that's
// much longer.
const most_bytes = 100_000_000
const most_lines = 1_000_000

pub type Source = sample | pasted(Text) | file(File)

pub var problem = ""
pub var is_choosing = false

pub fn set_choosing(is_open: Bool) {
  open.stop()
  @is_choosing = is_open
  @problem = ""
}

pub action open(source: Source) {
  restart if running

  @problem = ""
  (log, name) = await read_source(source) catch refusal {
    @problem = refusal.message
    return
  }

  viewer.show(log, name)
  @is_choosing = false
}

pub fn open_first(files: [File]) {
  if files.first() is some(file) { open(:file(file)) }
}

table Refusal | message: Str {
  blank       | "That has no lines in it. Try another log."
  too_large   | "That's over 100 MB or a million lines. Cut it down to the outage."
  not_text    | "That isn't a text file. If it's compressed, unpack it first."
  unreadable  | "That couldn't be read. Try it again."
}

fn read_source(source: Source) -> (Logbook, Text) {
  match source {
    :sample => {
      log = await worker.run(() => Logbook(sample.log_text(sample_lines)))
      (log else fail Refusal.unreadable, "Sample: checkout outage")
    }
    :pasted(text) => (await read_text(text), "Pasted log")
    :file(file) => (await read_text(await text_of(file)), Files.name(file))
  }
}

fn read_text(text: Text) -> Logbook {
  if text.is_blank() { fail Refusal.blank }
  if is_too_large(text) { fail Refusal.too_large }
  now = Clock.now()
  await worker.run(() => Logbook(text, now: now)) else fail Refusal.unreadable
}

fn is_too_large(text: Str) -> Bool { text.size > most_bytes or text.lines().size > most_lines }

// A log may have a few broken bytes, so those are replaced and not refused.
fn text_of(file: File) -> Text {
  if Files.size(file) > most_bytes { fail Refusal.too_large }
  bytes = await Files.read_bytes(file) else fail Refusal.unreadable
  if bytes[..min(bytes.size, 64)].has(0) { fail Refusal.not_text }
  bytes.utf8_lossy().trim_prefix("\u{feff}")
}
