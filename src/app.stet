// The state of the interface.

pub data App { selected_kind: Size = 0 }

pub fn App.new() -> App { App {} }
