// Helpers for the tests beside the modules. Those in tests/ only see what a user would.

import ./geometry { Line }

pub fn across(y: Int) -> Line { Line { axis: :horizontal, at: y } }

pub fn down(x: Int) -> Line { Line { axis: :vertical, at: x } }
