// A fake disk for the backup, and visits that start beside it.
import test_tabs { BrowserTab, open_blank_tab }
import ./backup { Backup }
import ./elsewhere { after_moves }
import ./samples { sample }
import ./tower { Move, tower_in }
import ./visits { save_of }

with Backup = FakeDisk {}

pub type Health = sound | refusing | unreadable | stalled

// A test sets the first three fields. The others say whether a write has ever put fewer moves over
// more, and whether the latest read failed.
pub shared data FakeDisk {
  text: Text? = none,
  health: Health = :sound,
  refuses_writes: Bool = false,
  has_lost_moves: Bool = false,
  is_withheld: Bool = false,
}

pub FakeDisk is Backup {
  fn read(edit self) -> Backup.read {
    @is_withheld = @health is :refusing | :unreadable
    match @health {
      :sound => :found(@text else return :missing)
      :refusing => :refused
      :unreadable => :unreadable

      // From a fake, this means that the call goes on waiting.
      :stalled => :timed_out
    }
  }

  fn write(edit self, text: Str) -> Backup.write {
    if @refuses_writes { return :refused }
    if moves_in(text) < moves_in(@text) { @has_lost_moves = true }
    @text = text
    :written
  }
}

// A copy that's missing or damaged counts as −1.
pub fn moves_in(text: Str?) -> Int { tower_in(text)?.changes else -1 }

// Wren has had one cut, from ring 4.
pub fn first_save() -> Text { save_of(sample([4])) }

// Opens the page with the first save under this key. An older build's is "tower".
pub fn open_saved(key: Str? = "bells") -> BrowserTab {
  tab = open_blank_tab()
  tab.set_frame_rate(1)
  if key is some(name) { tab.store(:local, name, first_save()) }
  tab.visit("/")
  tab
}

// Only the backup has the `lost` moves. The crash may have left the first save, or none.
pub fn open_after_crash(lost: [Move], health: Health = :sound, key: Str? = "bells") -> BrowserTab {
  Backup.text = after_moves(first_save(), lost)
  Backup.health = health
  open_saved(key: key)
}
