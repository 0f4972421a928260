// The memo that's open, with the document that's written from it.
import ./document { Document }
import ./memo { Memo }

// Both are frozen because the interface's state is copied at every key. `revision` counts the
// changes.
pub type Workspace {
  pub readonly memo: Frozen<Memo>,
  pub readonly written: Frozen<Document>,
  pub readonly revision: Int = 0,
}
  // What's shown is never out of date.
  claim @written.value == document.write(@memo.value)

pub fn Workspace.new(take memo: Memo) -> Workspace {
  Workspace { written: Frozen.of(document.write(memo)), memo: Frozen.of(memo) }
}

pub fn Workspace.change<E>(edit self, action: fn(edit Memo) fails E) {
  // A change that fails leaves nothing behind. Any other is counted, which is what gets it saved.
  claim if fails { identical(self, old self) } else { @revision == old @revision + 1 }

  var changed = copy @memo.value
  action(edit changed)
  self = Workspace { ..Workspace(changed), revision: @revision + 1 }
}
