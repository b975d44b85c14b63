import calls { Edit, Seen }
import tasks
import test_tabs { css }
import server/scenarios { checkpoint, kill, set_peer, start, wait }
import ./helpers {
  add_room, ask_by_button, details_of, joined, occupant, report, set_desks, signed_in, standing,
  warns_of_place,
}
import ./main { play }
import ./office
import ./rooms
import ./sample_offices { Person, Place, full_office }
import ./seats

with scenarios

type Cause = moving | asking | leaving | disabling | adding_a_desk

test "a desk that comes free goes to whoever has waited longest, and so does theirs" {
  play(() => {
    var scene = full_office()
    scene.ask([:ann, :flo], :den)
    scene.ask([:ed], :loft)
    scene.ask([:gus], :nook)
    kill()
    start([])

    cause = Cause.all[each(0..Cause.all.size)]
    match cause {
      :moving => scene.move(:cy, :hall)
      :asking => scene.ask([:cy], :hall)
      :leaving => scene.leave(:cy, :den)
      :disabling => for is_disabled in [true, false] { scene.set_disabled(:cy, is_disabled) }
      :adding_a_desk => set_desks(scene.client(:admin), scene.id(:den), 3)
    }

    expect scene.occupants(:den).filter(it => it != :cy) == [:ann, :di]
    expect scene.occupants(:den).has(:cy) == (cause is :adding_a_desk)
    expect scene.occupants(:loft) == [:bo, :ed] and scene.occupants(:nook) == [:gus]
    expect scene.occupants(:hall).has(:flo) and scene.line(:den) == [:flo]
    expect scene.line(:loft) == [] and scene.line(:nook) == []
    expect scene.notes() == [(:ann, "Den"), (:ed, "Loft"), (:gus, "Nook")]
    expect scene.mails() == scene.notes()
  })
}

test "asking again keeps a place, asking for another room loses it, and a line ends with its limit" {
  play(() => {
    scene = full_office()
    scene.ask([:ann, :ed, :gus], :den)
    expect scene.ask([:cy], :den) fails e and e.message == "You already sit in Den."
    scene.ask([:ann], :den)
    scene.leave(:ann, :loft)
    expect scene.line(:den) == [:ann, :ed, :gus]

    scene.ask([:ann], :nook)
    scene.ask([:ann], :den)
    expect scene.line(:den) == [:ed, :gus, :ann] and scene.line(:nook) == []
    scene.ask([:ed], :hall)
    expect scene.occupants(:hall) == [:ed, :flo] and scene.line(:den) == [:gus, :ann]

    if each(false, true) {
      set_desks(scene.client(:admin), scene.id(:den), none)
      expect scene.occupants(:den) == [:ann, :cy, :di, :gus] and scene.line(:den) == []
      expect scene.notes() == [(:ann, "Den"), (:gus, "Den")] and scene.mails() == scene.notes()
    } else {
      scene.remove(:den)
      for person in [Person.ann, Person.gus] {
        listed = scene.client(person).send(Server.office.rooms())
        expect listed.all(it => not it.is_mine and it.my_place is none)
      }
    }
  })
}

test "a place outlasts choosing my own room, a refused move, an old screen and my room's removal" {
  play(() => {
    scene = full_office()
    scene.ask([:ann, :gus], :den)
    scene.move(:ann, :loft)
    expect scene.move(:ann, each(:den, :nook)) fails e and e.kind is :invalid
    scene.client(:ann).send(Server.lines.withdraw(scene.id(:nook)))
    expect scene.occupants(:loft) == [:ann, :bo]
    scene.remove(:loft)
    expect scene.line(:den) == [:ann, :gus]
  })
}

// Ann's desk goes to Ed, and his to Cy, which frees one in the room that she was waiting for.
test "someone who moves away or is disabled isn't brought back by the moves that follow" {
  play(() => {
    var scene = full_office()
    scene.ask([:ann], :den)
    scene.ask([:cy], :nook)
    scene.ask([:ed], :loft)
    if each(false, true) {
      scene.move(:ann, :hall)
    } else {
      for is_disabled in [true, false] { scene.set_disabled(:ann, is_disabled) }
    }

    expect scene.occupants(:loft) == [:bo, :ed] and scene.occupants(:nook) == [:cy]
    expect scene.occupants(:den) == [:di] and scene.line(:den) == []
  })
}

test "leaving a seat can bring the leaver their own turn" {
  play(() => {
    scene = full_office()
    scene.ask([:ann], :den)
    scene.ask([:cy], :nook)
    scene.ask([:ed], :loft)
    scene.leave(:ann, :loft)
    expect scene.notes() == [(:ann, "Den"), (:cy, "Nook"), (:ed, "Loft")]
    expect scene.mails() == scene.notes()
  })
}

test "of two who ask just as a desk comes free, one moves in and the other is first" {
  play(() => {
    scene = full_office()
    leaver = each(0..3)
    _ = tasks.map_index(3, i => match (i + leaver) % 3 {
      0 => scene.leave(:cy, :den)
      1 => scene.ask([:flo], :den)
      else => scene.ask([:gus], :den)
    })

    outcome = scene.occupants(:den) + scene.line(:den)
    expect outcome == [:di, :flo, :gus] or outcome == [:di, :gus, :flo]
    expect scene.line(:den).size == 1
  })
}

// ## Notes and mail

test "a note lasts until it's dismissed, or its reader's seat changes" {
  play(() => {
    var scene = full_office()
    scene.ask([:ann], :den)
    scene.leave(:cy, :den)
    scene.move(:ann, :den)
    scene.ask([:ann], :nook)
    scene.client(:ann).send(Server.lines.dismiss_note(scene.id(:loft)))
    scene.client(:admin).send(Server.lines.dismiss_note(scene.id(:den)))
    expect scene.mails() == [(:ann, "Den")]
    kill()
    start([])
    expect scene.notes() == [(:ann, "Den")]

    match each(0..5) {
      0 => scene.client(:ann).send(Server.lines.dismiss_note(scene.id(:den)))
      1 => scene.move(:ann, :hall)
      2 => scene.leave(:ann, :den)
      3 => scene.remove(:den)
      else => for is_disabled in [true, false] { scene.set_disabled(:ann, is_disabled) }
    }

    expect scene.notes() == [] and scene.mails() == [(:ann, "Den")]
  })
}

test "a move goes ahead while the relay is down, and its mail follows unless they've been disabled" {
  play(() => {
    var scene = full_office()
    scene.ask([:ann], :den)
    scene.ask([:gus], :loft)
    set_peer("smtp", :down)
    scene.leave(:cy, :den)
    wait(1m)
    expect scene.occupants(:den) == [:ann, :di]
    expect scene.notes() == [(:ann, "Den"), (:gus, "Loft")]

    scene.set_disabled(:gus, true)
    kill()
    set_peer("smtp", :ok)
    start([])
    wait(10m)
    expect scene.mails() == [(:ann, "Den")]
  })
}

test "a move goes ahead on a server whose settings for mail are wrong" {
  play(() => {
    scene = full_office()
    scene.ask([:ann], :den)
    start(["MAIL_FROM=nobody"])
    scene.leave(:cy, :den)
    expect scene.occupants(:den) == [:ann, :di]
    expect scene.notes() == [(:ann, "Den")] and scene.mails() == []
  })
}

test "the mail is sent whatever is in the room's name" {
  play(() => {
    (admin, ann, since) = (signed_in("admin"), joined("ann"), checkpoint())
    name = each("会議室", "a\r\n.\r\nb", "a\rb", "a\u{0}b")
    room_id = add_room(admin, name, 21, desks: 1)
    for asker in [copy admin, ann] { _ = asker.send(Server.lines.ask_for(room_id)) }
    admin.send(Server.seats.leave(room_id))
    wait(10s)
    expect since.outgoing_calls("MAIL ann@example.com").size == 1
  })
}

// ## Through the page

test "a worker waits for a suggested room, is warned of its new setting, and is moved all the same"
    with test_tabs {
  set_time_limit(2m)
  play(() => {
    scene = full_office()
    report(scene.client(:ann), scene.id(:loft), :cold, 21)
    report(scene.client(:ann), scene.id(:loft), :fine, 24)
    tab = scene.client(:ann).open_tab("/")
    tab.resize(each(1280, 320), 700)
    expect tab.texts(css(".better-rooms a")) == ["Den", "Nook"]
    expect tab.texts(css(".better-rooms .desk-facts"))
      == ["Full · 2 of 2 desks taken · 0 waiting", "Full · 1 of 1 desk taken · 0 waiting"]
    expect tab.bounding_box(css(".better-rooms li:first-child small")).width >= 200.0
    ask_by_button(tab, "Den")
    waiting: List<Text> = [
      "Waiting for Den",
      "You're number 1 in line, and will be moved automatically.",
    ]
    expect tab.texts(css(".my-wait :is(h2, p)")) == waiting

    den = scene.seen_by(:admin, :den)
    cooler = details_of("Den", 19, desks: 2)
    _ = scene.client(:admin).send(Server.rooms.update(den.id, Edit.of(den.details, cooler)))
    wait(2s)
    expect tab.texts(css(".my-wait hgroup > *")) == waiting
    expect tab.is_visible(
      "You'd be cold there, at 19°C. You'll still be moved, unless you withdraw."
    )
    expect not tab.overflows_horizontally(css("html"))

    scene.leave(:cy, :den)
    wait(2s)
    expect tab.is_visible("Your room: Den") and tab.count(css(".my-wait")) == 0
    expect tab.is_visible("You've been moved to Den, which you were waiting for.")
    tab.click("Dismiss")
    expect tab.count(css(".move-note")) == 0
    kill()
    start([])
    tab.reload()
    expect tab.is_visible("Your room: Den") and tab.count(css(".move-note")) == 0
  })
}

test "someone with no seat asks from Today or a room's screen, sees their place, and withdraws"
    with test_tabs {
  play(() => {
    scene = full_office()
    scene.ask([:ann], :den)
    tab = scene.client(:gus).open_tab(each("/", "/rooms/{scene.id(:den)}"))
    expect not tab.is_visible("I sit in Den") and not tab.is_visible("Make this my room")
    tab.click("Wait for a desk in Den")
    tab.click("Cancel")
    expect scene.line(:den) == [:ann]

    ask_by_button(tab, "Den")
    scene.ask([:flo], :den)
    wait(2s)
    expect tab.is_visible("You're number 2 in line")
    tab.click("Rooms")
    expect tab.texts(css(".desk-facts")) == [
      "Full · 2 of 2 desks taken · 3 waiting",
      "Full · 2 of 2 desks taken · 0 waiting",
      "Full · 1 of 1 desk taken · 0 waiting",
    ]

    tab.click("Today")
    expect tab.texts(css(".my-wait p"))
      == ["You're number 2 in line, and will be moved automatically."]
    tab.click("I'm hot")
    expect tab.has_text(css(".my-wait"), "You'd be hot there, at 24°C.")
    tab.click("Withdraw")
    expect tab.count(css(".my-wait")) == 0 and scene.line(:den) == [:ann, :flo]
  })
}

test "being moved by a line doesn't change the report that's about to be sent" with test_tabs {
  play(() => {
    scene = full_office()
    scene.ask([:ann], :den)
    tab = scene.client(:ann).open_tab("/")
    scene.leave(:cy, :den)
    wait(2s)
    expect tab.is_visible("Your room: Den") and tab.value("I'm in") == scene.id(:loft)
    tab.click("I'm cold")
    expect tab.is_visible("Saved: cold at 20°C.")
  })
}

// ## Giving up a place

test "taking a seat first asks someone who is waiting about their place, and nobody else"
    with test_tabs {
  play(() => {
    admin = signed_in("admin")
    (loft, den) = (add_room(admin, "Loft", 20, desks: 1), add_room(admin, "Den", 20))
    _ = occupant("bo", loft)
    (ann, cy, di) = (joined("ann"), joined("cy"), joined("di"))
    for asker in [copy ann, copy cy] { _ = asker.send(Server.lines.ask_for(loft)) }
    (address, button) = each(("/", "I sit in Den"), ("/rooms/{den}", "Make this my room"))
    tab = ann.open_tab(address)
    tab.click(button)
    expect warns_of_place(tab, "Loft")
    tab.click("Cancel")
    expect standing(ann) == (none, ("Loft", 1))

    tab.click(button)
    tab.click("Give up my place")
    expect standing(ann) == ("Den", none) and standing(cy) == (none, ("Loft", 1))
    di.open_tab(address).click(button)
    expect standing(di) == ("Den", none)
  })
}

test "asking for another line names the place that it costs" with test_tabs {
  play(() => {
    scene = full_office()
    scene.ask([:gus], :den)
    tab = scene.client(:gus).open_tab("/")
    tab.click("Wait for a desk in Nook")
    expect warns_of_place(tab, "Den")
    tab.click("Join the line")
    expect standing(scene.client(:gus)) == (none, ("Nook", 1))
  })
}

test "the question follows the awaited room's name, and isn't asked once that room is removed"
    with test_tabs {
  play(() => {
    admin = signed_in("admin")
    (loft, den) = (add_room(admin, "Loft", 20, desks: 1), add_room(admin, "Den", 20))
    (_, ann) = (occupant("bo", loft), joined("ann"))
    tab = ann.open_tab("/")
    tab.click("Wait for a desk in Loft")
    expect tab.texts(css("dialog p"))[0].ends_with(" You'll lose your place in any other line.")
    tab.click("Join the line")

    // Today and a room's own screen each learn of the wait in their own way.
    (address, button) = each(("/rooms/{den}", "Make this my room"), ("/", "I sit in Den"))
    tab.visit(address)
    (saved, renamed) = (details_of("Loft", 20, desks: 1), details_of("Attic", 20, desks: 1))
    _ = admin.send(Server.rooms.update(loft, Edit.of(saved, renamed)))
    wait(2s)
    tab.click(button)
    expect warns_of_place(tab, "Attic")
    tab.click("Cancel")
    expect standing(ann) == (none, ("Attic", 1))

    admin.send(Server.rooms.remove(loft, Seen.of(renamed)))
    wait(2s)
    tab.click(button)
    expect standing(ann) == ("Den", none) and not tab.is_visible(css("dialog"))
  })
}

test "a press on a screen that hasn't heard of my wait is refused, and the next one asks"
    with test_tabs {
  play(() => {
    scene = full_office()
    tab = scene.client(:gus).open_tab("/")
    scene.ask([:gus], :den)
    tab.click("I sit in Hall")
    expect tab.is_visible(
      "You'd lose your place in line for Den, so nothing was changed. Choose again if you're sure."
    )
    expect scene.line(:den) == [:gus]
    wait(1s)
    tab.click("I sit in Hall")
    expect warns_of_place(tab, "Den")
  })
}

test "agreeing to give up a place doesn't give up another, or the desk that it has just brought"
    with test_tabs {
  play(() => {
    scene = full_office()
    scene.ask([:gus], :den)
    tab = scene.client(:gus).open_tab("/rooms/{scene.id(:hall)}")
    tab.click("Make this my room")
    is_admitted = each(false, true)
    if is_admitted { scene.leave(:cy, :den) } else { scene.ask([:gus], :nook) }
    wait(2s)
    before = standing(scene.client(:gus))
    tab.click("Give up my place")
    reason = if is_admitted {
      "Your wait has just ended"
    } else {
      "You'd lose your place in line for Nook"
    }

    expect tab.is_visible("{reason}, so nothing was changed. Choose again if you're sure.")
    expect standing(scene.client(:gus)) == before
  })
}

// Gus has no seat. Ann has one, and is suggested a full room and offered two.
const waiters_screens: List<(Person, Place?)> = [
  (:gus, none), (:ann, none), (:ann, some(:hall)), (:ann, some(:nook)),
]

// This finds the buttons by Tab, so it covers any that are added. An old screen was drawn before
// the wait began, on another device, and hasn't heard of it.
test "no button trades a place in line for another room, unless it first names the awaited one"
    with test_tabs {
  set_time_limit(5m)
  (person, screen) = waiters_screens[each(0..waiters_screens.size)]
  is_old_screen = each(false, true)
  play(() => {
    scene = full_office()
    report(scene.client(:ann), scene.id(:loft), :fine, 22)
    scene.ask([:ed, :flo], :loft)
    tab = scene.client(person).open_tab(screen.map(it => "/rooms/{scene.id(it)}") else "/")
    if not is_old_screen {
      scene.ask([person], :den)
      wait(2s)
    }

    tab.focus("Sign out")
    for _ in 0..=each(0..tab.count(css("main :is(a, button, input, select)"))) { tab.press("tab") }
    if tab.count(css("main button:focus")) == 0 { return }
    if is_old_screen { scene.ask([person], :den) }
    tab.press("enter")
    is_warned = warns_of_place(tab, "Den")
    if tab.is_visible(css("dialog")) {
      expect scene.line(:den) == [person]
      tab.click(css("dialog button:not(:first-child)"))
    }

    (seat, awaited) = standing(scene.client(person))
    has_withdrawn = awaited is none and seat == person.first_seat().map(it => Text(it.title))
    expect awaited == ("Den", 1) or has_withdrawn or is_warned
  })
}
