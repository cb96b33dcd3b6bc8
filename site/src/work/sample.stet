// The report that a first visit opens with. The bank is made up, and its mistakes are on purpose.
import ./workpapers { Workpaper }

pub const draft: Str = embed "sample.txt"

pub fn workpaper() -> Workpaper { Workpaper { draft } }
