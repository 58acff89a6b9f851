// A copy of the save that's on disk in a moment, where local storage can take a minute. It's behind
// a port, so that tests can make it slow or refuse.

pub port Backup {
  // After a refusal, the copy may be there all the same. One that's unreadable is there, and may
  // only be locked for a moment.
  read() within forever -> found(Text) | missing | refused | unreadable
  write(text: Str) keeps within forever -> written | refused
}

pub data FileBackup {}

const file_key = "bells"

pub FileBackup is Backup {
  fn read(self) -> Backup.read {
    // The page writes over a backup that's missing, so only the browser's own word will do for
    // that.
    claim (result is :missing) == (Storage.get_file returned :missing)

    match await Storage.get_file(file_key) {
      :found(file) => {
        bytes = await Files.read_bytes(file) else return :unreadable
        :found(bytes.utf8_lossy())
      }
      :missing => :missing
      :failed(_) => :refused
    }
  }

  fn write(self, text: Str) -> Backup.write {
    file = Files.from_bytes("bells.json", "application/json", text)
    if await Storage.set_file(file_key, file) { :written } else { :refused }
  }
}
