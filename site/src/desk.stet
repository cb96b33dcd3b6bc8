// The open workpaper, which is saved in the browser, and all that's derived from it.
import storage
import ./reading/documents { lay_out }
import ./reading/spots { find_spots }
import ./work/sample

live store = storage.slot("workpaper", sample.workpaper())

pub live paper = @store.value
pub live draft = @paper.draft
pub live blocks = lay_out(@draft)
pub live numbers = find_spots(@blocks)
