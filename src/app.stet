// The state of the whole interface.
import ./memo { Memo }
import ./screens/footnotes
import ./screens/house_style
import ./screens/output
import ./screens/sources
import ./workspace { Workspace }

pub table Tab | key: Char | label: Str {
  sources     | '1'       | "Sources"
  footnotes   | '2'       | "Footnotes"
  house_style | '3'       | "House style"
  output      | '4'       | "Output"
}

pub data App {
  work: Workspace,
  tab: Tab = :sources,
  sources: sources.Screen = sources.Screen.new(),
  footnotes: footnotes.Screen = footnotes.Screen.new(),
  house_style: house_style.Screen = house_style.Screen.new(),
  export: output.Export = :idle,
  save_error: Text? = none,
}

pub fn App.new(take memo: Memo) -> App { App { work: Workspace(memo) } }

pub fn App.has_open_form(self) -> Bool {
  @sources.is_editing() or @footnotes.is_editing() or @house_style.is_editing()
}
