// A file that only the recorder should change, and whose length shows whether something else has.
must only panic explicitly

import io

// The task that writes a file shares this with the one that watches it.
shared port Lengths = Ledger { start, add, note_length, has_changed }

default Lengths = Ledger {}

// For each file's name, how many bytes have been written, and whether it ever had another length.
type Ledger { written: Map<Text, Size> = Map(), changed: Set<Text> = Set() }

fn Ledger.start(edit self, name: Str) {
  @written[name] = 0
  @changed.swap_remove(name)
}

fn Ledger.add(edit self, name: Str, count: Size) {
  edit written = @written.get(name) else panic("the file has been started")
  written = Size.of(written + count) else panic("a file has fewer than 2^56 bytes")
}

fn Ledger.note_length(edit self, name: Str, length: Size) {
  if @written.get(name) != length { @changed.add(name) }
}

fn Ledger.has_changed(self, name: Str) -> Bool { @changed.has(name) }

pub type OwnFile { file: io.File }

pub fn OwnFile.create(path: Path) -> OwnFile {
  file = io.create_new(path, replacing: none)
  Lengths.start(file.name)
  OwnFile { file }
}

pub spec fn OwnFile.name(self) -> Str { @file.name }

// Fails with `:changed` if it's longer or shorter than what has been written. Every later check
// then fails too, even if the length is put right.
pub fn OwnFile.check(self) {
  Lengths.note_length(@file.name, @file.size())
  if Lengths.has_changed(@file.name) { fail @file.error(:changed) }
}

// A file that has been changed is left as it is.
pub fn OwnFile.add(self, bytes: [u8]) {
  @check()
  @file.add(bytes)
  Lengths.add(@file.name, bytes.size)
}

pub fn OwnFile.sync(self) { @file.sync() }
