// A piece of work that's announced as a whole, on any number of components.
import ./notice { ComponentName, Notice }

pub type JobName = ComponentName

// A window as a script asks for it.
pub data Window { component: ComponentName, notice: Notice }

// A window with the id of its notice. Notices are never edited, so this copy can't go stale.
pub data PostedWindow { id: Text, component: ComponentName, notice: Notice }

// Its windows are in the order that they were sent.
pub data Job { title: Text, windows: List<PostedWindow> }

// Where its notice is stored.
pub fn PostedWindow.key(self) -> (Text, Text) { (@component, @id) }

pub spec fn are_distinct(windows: [PostedWindow]) -> Bool {
  every later in 0..windows.size {
    every earlier in 0..later { windows[earlier].key() != windows[later].key() }
  }
}

pub fn PostedWindow.is_for(self, window: Window) -> Bool {
  @component == window.component and @notice == window.notice
}

// Whether these are just the windows that were asked for, in that order.
pub spec fn are_as_asked(posted: [PostedWindow], asked: [Window]) -> Bool {
  posted.size == asked.size and every i in 0..asked.size {
    posted[i].component == asked[i].component and posted[i].notice == asked[i].notice
  }
}
