// Asking a seller before a change that lapses offers.
import widgets/dialog
import ../../share/moves { lapse_warning }
import ../../src/lapses

// Returns how many offers the seller has agreed to lapse, or none if they back out.
pub fn agree_to_lapses(car_id: Text, question: Str, accept: Str) -> Int? {
  count = await Server.lapses.count(car_id)
  if count == 0 { return 0 }
  detail = "{lapse_warning(count)}, including any counteroffers. That can't be undone."
  if await dialog.confirm(question, detail, accept, is_destructive: true) { count } else { none }
}
