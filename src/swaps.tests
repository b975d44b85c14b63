import tasks
import test_tabs { css }
import server/scenarios { Reply, wait }
import ./helpers {
  add_room, ask_by_button, id_of, occupant, office_chart, report, set_desks, signed_in, standing,
  warns_of_place,
}
import ./lines
import ./main { play }
import ./office
import ./people
import ./sample_offices { DividedOffice, FullOffice, Person, Place, divided_office, full_office }
import ./seats

with scenarios

fn offered(scene: FullOffice, person: Person) -> List<Text> {
  scene.client(person).send(Server.swaps.offers()).map(it => it.name)
}

fn post_accept(scene: FullOffice, person: Person, own: Place, wanted: Place) -> Reply {
  giving_up = scene.awaited_id(person)
  scene.client(person)
    .post_call(Server.swaps.accept(scene.id(own), scene.id(wanted), giving_up: giving_up))
}

const nobody_waiting = "Nobody there is waiting for your room any more."

test "an occupant is offered each room that isn't known to bother them, and takes one"
    with test_tabs {
  play(() => {
    scene = full_office()
    report(scene.client(:cy), scene.id(:den), :fine, 22)
    report(scene.client(:di), scene.id(:den), :cold, 20)
    scene.ask([:gus, :ann, :bo, :ed], :den)
    expect offered(scene, :di) == ["Nook"]
    for outsider in [Person.flo, Person.admin] {
      expect offered(scene, outsider) == [] and scene.seen_by(outsider, :den).waiting == 4
    }

    expect scene.seen_by(:admin, :den) == scene.seen_by(:flo, :den)

    tab = scene.client(:cy).open_tab("/")
    expect tab.texts(css(".swap-offers :is(a, small, .fit)"))
      == ["Nook", "Set to 22°C", "Fine for you", "Loft", "Set to 20°C", "May suit you"]
    tab.click("Swap for Loft")
    expect tab.is_visible("You now sit in Loft.") and tab.count(css(".swap-offers")) == 0
    expect scene.occupants(:loft) == [:bo, :cy] and scene.occupants(:den) == [:ann, :di]
    expect scene.notes() == [(:ann, "Den")] and scene.mails() == scene.notes()
    expect scene.line(:den) == [:gus, :bo, :ed]
  })
}

test "offers that suit equally go by name, and follow the people who are waiting" {
  play(() => {
    scene = full_office()
    scene.ask([:ed, :flo, :ann], :den)
    expect offered(scene, :cy) == ["Hall", "Loft", "Nook"]
    for degrees in [21, 22] { report(scene.client(:cy), scene.id(:den), :fine, degrees) }
    expect offered(scene, :cy) == ["Hall", "Nook", "Loft"]
    report(scene.client(:cy), scene.id(:den), :hot, 22)
    scene.leave(:flo, :hall)
    expect offered(scene, :cy) == ["Loft"]
  })
}

test "of two who accept one offer at the same moment, one swaps, or neither if it was withdrawn" {
  play(() => {
    (scene, is_withdrawn) = (full_office(), each(false, true))
    scene.ask([:ann], :den)
    if is_withdrawn {
      scene.client(:ann).send(Server.lines.withdraw(scene.id(:den)))
    }

    rivals = [Person.cy, Person.di]
    replies = tasks.map_index(2, i => post_accept(scene, rivals[i], :den, :loft))
    expect replies.count(it => it.contains(nobody_waiting)) == if is_withdrawn { 2 } else { 1 }
    if is_withdrawn {
      expect scene.occupants(:loft) == [:ann, :bo] and scene.occupants(:den) == [:cy, :di]
    } else {
      winner = replies.find_where(it => it.status() == 200) else panic("neither swapped")
      expect scene.occupants(:loft) == [:bo, rivals[winner]]
      expect scene.occupants(:den) == [:ann, rivals[1 - winner]]
    }

    expect Place.all.all(it => scene.line(it).is_empty())
    expect scene.mails().size == if is_withdrawn { 0 } else { 1 }
  })
}

test "an offer can't be accepted from another room, even one that has an offer of its own" {
  play(() => {
    scene = full_office()
    scene.ask([:ann, :ed], :den)
    scene.ask([:bo], :nook)
    expect post_accept(scene, :cy, :den, :nook).status() == 200
    expect offered(scene, :cy) == ["Loft"]
    expect post_accept(scene, :cy, :den, :loft).contains("left the room that this offer was for")
    expect scene.occupants(:nook) == [:cy] and scene.occupants(:loft) == [:ann, :bo]
    expect scene.line(:den) == [:ann] and scene.line(:nook) == [:bo]
  })
}

test "an offer of a room that has since been removed is refused for that reason" {
  play(() => {
    scene = full_office()
    scene.ask([:ann], :den)
    scene.remove(:loft)
    expect scene.client(:cy).send(Server.swaps.accept(scene.id(:den), scene.id(:loft))) fails e
      and e.kind is :not_found
      and e.message == "That room is no longer listed."
  })
}

// access.tests can't set this up for itself.
test "someone who has been disabled can't accept the offer that they had" {
  play(() => {
    scene = full_office()
    scene.ask([:ann], :den)
    admin = scene.client(:admin)
    admin.send(Server.people.set_disabled(id_of(admin, "cy"), true))
    accepting = Server.swaps.accept(scene.id(:den), scene.id(:loft))
    expect scene.client(:cy).send(accepting) fails e and e.kind is :signed_out
  })
}

test "asking for a room where someone is waiting for mine swaps us at once" with test_tabs {
  play(() => {
    scene = full_office()
    scene.ask([:gus], :loft)
    scene.ask([:bo, :ann], :den)

    // This hides the offer, but reports never affect a line.
    if each(false, true) { report(scene.client(:cy), scene.id(:den), :cold, 20) }
    tab = scene.client(:cy).open_tab("/rooms/{scene.id(:loft)}")
    ask_by_button(tab, "Loft")
    expect tab.is_visible("You now sit in Loft.")
    expect scene.occupants(:loft) == [:ann, :cy] and scene.occupants(:den) == [:bo, :di]
    expect scene.line(:loft) == [:gus] and scene.line(:den) == [:ann]
    expect scene.notes() == [(:bo, "Den")] and scene.mails() == scene.notes()
  })
}

test "three who wait in a ring stay put, and one who takes an offer gives up their own wait" {
  play(() => {
    scene = full_office()
    scene.ask([:ann], :den)
    scene.ask([:cy], :nook)
    scene.ask([:ed], :loft)
    expect scene.line(:den) + scene.line(:nook) + scene.line(:loft) == [:ann, :cy, :ed]

    expect post_accept(scene, :cy, :den, :loft).status() == 200
    expect scene.occupants(:loft) == [:bo, :cy] and scene.occupants(:nook) == [:ed]
    expect scene.line(:nook) == [] and scene.line(:loft) == [:ed]
  })
}

test "swapping first asks someone who is waiting about their place" with test_tabs {
  play(() => {
    admin = signed_in("admin")
    loft = add_room(admin, "Loft", 20, desks: 1)
    den = add_room(admin, "Den", 20, desks: 1)
    hall = add_room(admin, "Hall", 20, desks: 1)
    (bo, ann, ed) = (occupant("bo", loft), occupant("ann", den), occupant("ed", hall))
    _ = (ann.send(Server.lines.ask_for(loft)), ed.send(Server.lines.ask_for(den)))
    tab = ann.open_tab("/")
    tab.click("Swap for Hall")
    expect warns_of_place(tab, "Loft")
    tab.click("Cancel")
    expect standing(ann) == ("Den", ("Loft", 1)) and standing(ed) == ("Hall", ("Den", 1))

    tab.click("Swap for Hall")
    tab.click("Give up my place")
    expect standing(ann) == ("Hall", none) and standing(ed) == ("Den", none)
    expect standing(bo) == ("Loft", none)
  })
}

// ## A room that's both suggested and on offer

// Ann, in the loft, is suggested the den and then the hall.
fn office_with_full_rooms() -> DividedOffice {
  scene = divided_office()
  set_desks(scene.admin, scene.loft, 3)
  set_desks(scene.admin, scene.den, 4)
  scene
}

test "a full room's suggestion has Swap in place of waiting, once it's on offer" with test_tabs {
  play(() => {
    DividedOffice { ann, di, loft, den, .. } = office_with_full_rooms()
    (tab, before) = (ann.open_tab("/"), office_chart(ann))
    expect tab.texts(css(".better-rooms :is(a, button)")) == ["Den", "Wait for a desk", "Hall"]
    _ = di.send(Server.lines.ask_for(loft))
    wait(2s)
    expect tab.texts(css(".better-rooms :is(a, button)")) == ["Den", "Swap", "Hall"]
    expect tab.texts(css(".swap-offers :is(a, button)")) == ["Den", "Swap"]

    tab.click(css(".better-rooms button"))
    expect tab.is_visible("You now sit in Den.")
    expect ann.send(Server.office.room(den)).is_mine and di.send(Server.office.room(loft)).is_mine
    expect office_chart(ann) == before
  })
}

test "only the full room that's on offer has Swap, and only while the offer lasts" with test_tabs {
  play(() => {
    DividedOffice { admin, ann, di, loft, hall, .. } = office_with_full_rooms()
    admin.send(Server.seats.move_to(hall))
    set_desks(admin, hall, 1)
    _ = di.send(Server.lines.ask_for(loft))
    tab = ann.open_tab("/")
    expect tab.texts(css(".better-rooms :is(a, button)"))
      == ["Den", "Swap", "Hall", "Wait for a desk"]

    _ = admin.send(Server.lines.ask_for(loft))
    di.send(Server.lines.withdraw(loft))
    wait(2s)
    expect tab.texts(css(".better-rooms :is(a, button)"))
      == ["Den", "Wait for a desk", "Hall", "Swap"]

    set_desks(admin, hall, 2)
    wait(2s)
    expect tab.texts(css(".swap-offers a")) == ["Hall"]
    expect tab.texts(css(".better-rooms :is(a, button)")) == ["Den", "Wait for a desk", "Hall"]
  })
}

test "an offer that comes while the terms of waiting are open closes them, and moves nobody"
    with test_tabs {
  play(() => {
    DividedOffice { ann, di, loft, den, .. } = office_with_full_rooms()
    tab = ann.open_tab("/")
    tab.click("Wait for a desk in Den")
    _ = di.send(Server.lines.ask_for(loft))
    wait(2s)
    expect tab.is_visible("This page changed before you could answer “Wait for Den?”")
    expect tab.texts(css(".better-rooms button")) == ["Swap"]
    expect ann.send(Server.office.room(loft)).is_mine
      and ann.send(Server.office.room(den)).waiting == 0
  })
}
