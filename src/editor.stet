// The exchange that keeps the teacher's editor in step with the lesson. README.md describes it.
must only panic explicitly

import json

// Tells the editor to replace all its text.
pub data Show { number: Size, cursor: Size, text: Text }

pub fn Show.line(self) -> Text { "show {@number} {@cursor} {json.quote(@text)}\n" }

// What the recorder knows of the editor. `shows` is the number of the latest `Show`.
pub type Editor { pub readonly is_connected: Bool, pub readonly shows: Size = 0 }

pub fn Editor.new(is_connected: Bool) -> Editor { Editor { is_connected } }

pub fn Editor.show(edit self, take text: Text, cursor: Size) -> Show {
  require @is_connected

  @shows += 1
  Show { number: @shows, cursor, text }
}
