// The state of the whole interface.
import ./memo { Memo }
import ./screens/sources
import ./workspace { Workspace }

pub data App { work: Workspace, sources: sources.Screen = sources.Screen.new() }

pub fn App.new(take memo: Memo) -> App { App { work: Workspace(memo) } }
