// The state of the whole interface.
import ./memo { Memo }
import ./screens/footnotes
import ./screens/sources
import ./workspace { Workspace }

pub table Tab | key: Char | label: Str {
  sources     | '1'       | "Sources"
  footnotes   | '2'       | "Footnotes"
}

pub data App {
  work: Workspace,
  tab: Tab = :sources,
  sources: sources.Screen = sources.Screen.new(),
  footnotes: footnotes.Screen = footnotes.Screen.new(),
}

pub fn App.new(take memo: Memo) -> App { App { work: Workspace(memo) } }

pub fn App.has_open_form(self) -> Bool { @sources.is_editing() or @footnotes.is_editing() }
