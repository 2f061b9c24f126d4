// The buttons with which a promised car's seller turns backups on and off.
import widgets/dialog
import ../../src/backups
import ../../src/negotiations { Summary }
import ./lapse_warnings { agree_to_lapses }

pub view BackupControls(deal: Summary) {
  if deal.takes_backups {
    <button on.click={await turn_off(deal.position.car_id)}>"Stop taking backups"</button>
  } else if deal.may_turn_on_backups {
    <button on.click={await turn_on(deal)}>"Take backup offers"</button>
  }
}

fn turn_on(deal: Summary) {
  detail = "The car goes on the board, marked as promised. {deal.other_name} will see that, but none of the offers. You can accept one only if this deal is called off."
  if await dialog.confirm("Take backup offers?", detail, accept: "Yes, take backups") {
    await Server.backups.turn_on(deal.position.car_id)
  }
}

fn turn_off(car_id: Text) {
  warned_of = (await agree_to_lapses(car_id, "Stop taking backups?", "Yes, stop")) else return
  await Server.backups.turn_off(car_id, warned_of)
}
