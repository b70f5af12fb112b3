// A file that's being saved, which any core can add to.
import file_changes { Writer }
import io

pub type SyncBytes = Size where it >= 1

// The disk writes this much at a time while the other cores work, which leaves little for the save
// to wait for at the end.
pub const usual_sync_bytes = 8 << 20

// /dev/null has no Writer.
pub type Output { writer: Writer? }

// Saves what `fill` adds, as `io.save_with` does: the file is replaced whole or not at all.
pub fn Output.save<E>(path: Path, fill: fn(edit Output) fails E | io.Error) fails E | io.Error {
  // It changes no other file, though `fill` may.
  claim before io.save_with(path: saved) { saved == path } except [fill]
  claim before file_changes.save_by_writer(path: saved) { saved == path } except [fill]
  claim never uses files except [files.read, io.save_with, file_changes.save_by_writer, fill]

  // `save_with` accepts /dev/null, and refuses every other device before it calls its function.
  if io.stat(path)?.kind is some(:char_device) {
    return io.save_with(path, _ => {
      var output = Output { writer: none }
      fill(edit output)
    })
  }

  file_changes.save_by_writer(path, (edit writer) => {
    var output = Output { writer: writer.take() }
    fill(edit output)
    writer = output.writer.take() else panic("an output was taken and not put back")
  })
}

// Moves the output out of `fill`'s parameter. It has to be put back before `fill` returns.
pub fn Output.take(edit self) -> Output { Output { writer: @writer.take() } }

// A sync of this output's file has succeeded.
pub spec fn Output.is_synced(self) -> Bool {
  if @writer is some(writer) {
    any Writer.sync(synced) returned _ { synced.name == writer.name }
  } else {
    true
  }
}

// Syncs each time that the file passes a multiple of `sync_bytes`.
pub fn Output.add(edit self, bytes: [u8], sync_bytes: SyncBytes = usual_sync_bytes) {
  // A sync that fails may have lost bytes that a later one wouldn't report.
  claim if succeeds { Writer.add never failed and Writer.sync never failed }

  if edit @writer is some(writer) {
    before = writer.position()
    writer.add(bytes)
    if writer.position() / sync_bytes > before / sync_bytes { writer.sync() }
  }
}

// Puts all that has been added on the disk. Until then, the disk may turn out to have no room.
pub fn Output.sync(edit self) {
  if edit @writer is some(writer) { writer.sync() }
}
