// The ids of the buttons on the map, each of which belongs to the vehicle at a position. Labels
// hand their presses to these, and the focus is sent to them.

pub fn line_picker(at: Size) -> HtmlName { "line-{at}" }

pub fn hook(at: Size) -> HtmlName { "hook-{at}" }

pub fn recall(at: Size) -> HtmlName { "recall-{at}" }
