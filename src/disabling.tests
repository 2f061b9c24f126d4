// What happens to an account's cars, offers and deals while staff have disabled it.
import system
import tasks
import test_tabs { css }
import server/members
import server/rules
import server/saved_state
import server/scenarios { checkpoint, kill, start, wait }
import ../share/moves { MoveKind, Stage }
import ./account { signed_in }
import ./board { Search }
import ./listings { prado }
import ./main { play, scene_settings }
import ./negotiations { anns_prado, bidder }
import ./people { set_disabled_by_name }
import ./ranking
import ./state { database }

test "a disabled buyer's offer isn't ranked, and can't be accepted" with scenarios {
  play(() => {
    (ann, car) = anns_prado()
    (bo, _) = (bidder("bo", car, 92_000, 5), bidder("cy", car, 88_000, 25))
    set_disabled_by_name(signed_in("admin"), "bo", true)
    expect ann.send(Server.ranking.for_car(car)).ranked.map(it => it.other_name) == ["cy"]
    expect bo.seen_by(ann).decide(:accept) fails e and e.kind is :invalid
  })
}

test "a disabled seller's car is off the board, and takes no offers" with scenarios {
  play(() => {
    ((_, car), admin) = (anns_prado(), signed_in("admin"))
    set_disabled_by_name(admin, "ann", true)
    expect admin.send(Server.board.find(Search {})).total == 0
    expect bidder("cy", car, 88_000, 25) fails e and e.message == "That car isn't on the board."
  })
}

test "a seller is told that a buyer is disabled, and his offer stays lapsed once he's enabled"
    with scenarios, test_tabs {
  play(() => {
    ((ann, car), admin) = (anns_prado(), signed_in("admin"))
    (bo, _) = (bidder("bo", car, 92_000, 5), bidder("cy", car, 88_000, 25))
    set_disabled_by_name(admin, "bo", true)
    tab = ann.open_tab("/selling")
    expect tab.texts(css(".figure")) == ["AED 87,550 after rental, from 1 offer"]
    tab.visit("/cars/{car}")
    expect tab.texts(css(".kept")) == ["AED 87,550"]
    expect tab.texts(css(".stage")) == ["Your turn", "Account disabled"]
    tab.click("bo")
    expect tab.has_text(css(".standing"), "bo's account is disabled.")
    expect tab.count(css("main form")) == 0 and tab.count(css(".decisions button")) == 0
    seller = bo.seen_by(ann)
    expect seller.decide(:accept) fails e and e.message == "Their account is disabled."
    expect seller.propose(90_000, 20) fails e and e.message == "Their account is disabled."
    expect seller.write("Hello?") fails e and e.message == "Their account is disabled."

    set_disabled_by_name(admin, "bo", false)
    expect seller.decide(:accept) fails e
      and e.message == "That offer lapsed when an account was disabled."
    bo.seen_by(signed_in("bo")).propose(92_000, 5)
    tab.visit("/cars/{car}")
    expect tab.texts(css(".kept")) == ["AED 88,550", "AED 87,550"]
    expect not ann.post_call(Server.ranking.for_car(car)).contains("times_disabled")
  })
}

test "a disabled seller's deal can be called off, and her cars come back as they'd otherwise be"
    with scenarios, test_tabs {
  play(() => {
    ((ann, car), admin) = (anns_prado(), signed_in("admin"))
    paused = ann.send(Server.listings.add(prado()))
    ann.send(Server.listings.set_paused(paused, true))
    bo = bidder("bo", car, 92_000, 5)
    bo.seen_by(ann).decide(:accept)
    set_disabled_by_name(admin, "ann", true)
    tab = bo.open_tab()
    expect tab.is_visible("Agreed") and tab.has_text(css(".standing"), "ann's account is disabled.")
    tab.click("Call off the deal")
    tab.click("Yes, call off the deal")
    tab.click("2019 Toyota Prado")
    expect tab.is_visible("Off the board, since its seller's account is disabled.")
    tab.close()
    expect admin.send(Server.board.find(Search {})).total == 0
    expect bidder("cy", car, 88_000, 25) fails e and e.message == "That car isn't on the board."
    expect bo.propose(92_000, 5) fails e and e.message == "Their account is disabled."

    wait(48h)
    set_disabled_by_name(admin, "ann", false)
    expect admin.send(Server.board.find(Search {})).cards.map(card => card.id) == [car]
  })
}

test "a final deal stays final when either account is disabled" with scenarios {
  play(() => {
    (ann, car) = anns_prado()
    bo = bidder("bo", car, 92_000, 1)
    for kind in [MoveKind.accept, MoveKind.confirm] { bo.seen_by(ann).decide(kind) }
    bo.decide(:complete)
    (name, other) = each(("ann", bo), ("bo", bo.seen_by(ann)))
    set_disabled_by_name(signed_in("admin"), name, true)
    expect other.stage() is :completed and other.thread().summary.is_other_disabled
    expect other.decide(:call_off) fails e and e.message == "The car has already been handed over."
  })
}

test "an acceptance that's sent as its buyer is disabled makes a deal or is refused"
    with scenarios {
  play(() => {
    ((ann, car), admin) = (anns_prado(), signed_in("admin"))
    bo = bidder("bo", car, 92_000, 5)
    racing = [
      ann.new_call(bo.deciding(:accept)),
      admin.new_call(Server.people.set_disabled(bo.buyer_id, true)),
    ]

    replies = simulate(only: [], () => tasks.map_index(2, i => racing[i].send()))
    expect replies[1].status() == 200
    expect (replies[0].status(), bo.seen_by(ann).stage()) is (200, :agreed) | (400, :disabled)
  })
}

fn disable_as_old_release(address: Str) {
  with saved_state.Store = database.open(state.store_options) {
    member = database.members().by_name(address) else panic("they've joined")
    database.change(rules.no_caller(), (_, tx) => {
      members.disable(edit tx, member.id, members.allowed_by_app(), database)
    })
  }
}

fn main_after_old_release() -> u8 {
  if Env.get("OLD_DISABLES") is some(address) {
    disable_as_old_release(address) catch _ { return 1 }
  }

  main.main()
}

test "an account that an earlier release disabled no longer trades" with scenarios {
  scenarios.run(main_after_old_release, settings: scene_settings(), () => {
    (ann, car) = anns_prado()
    bo = bidder("bo", car, 92_000, 5)
    (name, other) = each(("ann", bo), ("bo", bo.seen_by(ann)))
    kill()
    start(["OLD_DISABLES={name}@example.com"])
    admin = signed_in("admin")
    expect other.stage() is :disabled
    expect (admin.send(Server.board.find(Search {})).total == 0) == (name == "ann")
    set_disabled_by_name(admin, name, false)
    expect other.stage() is :voided and admin.send(Server.board.find(Search {})).total == 1
  })
}
