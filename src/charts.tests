// Reads the charts as someone with a phone would. These tests measure the page, so they use
// Chromium.
import test_tabs { BoundingBox, BrowserTab, css, open_blank_tab }
import server/private_rows { Private }
import server/rules
import server/saved_state
import server/scenarios { TestClient, wait }
import server/store
import ../share/comfort { Comfort }
import ../share/temperature { celsius }
import ./helpers { add_room, occupant, report, sign_in_by_form, signed_in }
import ./main { play, play_on_saved, usual_settings }
import ./rooms
import ./sample_offices { cold_loft }
import ./state { Room }

with scenarios, test_tabs

// ## A crowded room
// Its occupants are saved directly, since inviting hundreds of people would take minutes.

type Crowd {
  rooms: store.Table<Text, Room> = store.Table(),
  seats: store.Table<Text, Text> = store.Table(),
  comforts: store.Table<Text, Private<Comfort>> = store.Table(),
}

Crowd is store.Tables

Crowd is saved_state.Stored {
  fn rules(_before: Crowd, _after: Crowd, edit _tx: saved_state.Tx) {}
}

const crowd_database = saved_state.Database<Crowd>.new()

// The `usual` people are cold at 19°C and hot at 24, and the `warm` ones are hot at 17.
fn save_crowd(usual: Int, warm: Int) {
  with saved_state.Store = crowd_database.open(saved_state.Options {}) {
    crowd_database.change(rules.no_caller(), (db, _) => {
      db.rooms.insert("loft", Room { name: "Loft", setting: celsius(23) })
      for i in 0..usual + warm {
        limits = if i < usual {
          Comfort { cold_up_to: celsius(19), hot_from: celsius(24) }
        } else {
          Comfort { hot_from: celsius(17) }
        }

        db.seats.insert("{i}", "loft")
        db.comforts.insert("{i}", Private("{i}", limits))
      }
    })
  }
}

// Plays a scene with Ann, who is one of the `usual` people.
fn with_crowd(usual: Int, warm: Int, scene: fn(TestClient)) {
  play_on_saved(() => save_crowd(usual - 1, warm), usual_settings(), () => {
    scene(occupant("ann", "loft", cold_at: 19, hot_at: 24))
  })
}

// ## Counts

const screens_with_charts: List<Text> = ["/rooms/loft", "/", "/rooms"]

// Three pixels is about as wide as a space, at the size of the smallest count.
fn are_apart(a: BoundingBox, b: BoundingBox) -> Bool {
  max(a.x - (b.x + b.width), b.x - (a.x + a.width)) >= 3.0
    or max(a.y - (b.y + b.height), b.y - (a.y + a.height)) >= 3.0
}

fn expect_counts_apart(tab: BrowserTab) {
  counts = tab.bounding_boxes(css(".count"))
  for i, count in counts {
    expect counts[..i].filter(it => not are_apart(it, count)) == []
  }

  expect not tab.overflows_horizontally(css("html"))
}

test "on a phone, each of Fahrenheit's columns has its own count, clear of its neighbors" {
  set_time_limit(5m)
  people = each(24, 500)
  with_crowd(people, 0, ann => {
    signed_in("admin").send(Server.rooms.set_scale(:fahrenheit))
    tab = ann.open_tab("/")
    for address in screens_with_charts {
      tab.visit(address)
      for width in [320, 360, 390] {
        tab.resize(width, 700)
        expect tab.texts(css(".count.cold")) == List.filled(8, "{people}")
        expect tab.texts(css(".count.hot")) == List.filled(11, "{people}")
        expect_counts_apart(tab)
      }
    }
  })
}

// These are the most and the fewest people for each number of digits. With half of them warm, a
// column has two counts. The room's setting gets a column of its own in Fahrenheit.
test "at any width, a full-size chart keeps its counts apart, and inside their own columns" {
  set_time_limit(10m)
  (usual, warm) = each((250, 250), (100, 0), (50, 49), (10, 0), (5, 4))
  with_crowd(usual, warm, ann => {
    signed_in("admin").send(Server.rooms.set_scale(each(:fahrenheit, :celsius)))
    tab = ann.open_tab("/")
    for address in screens_with_charts {
      tab.visit(address)
      for width in [320, 340, 375, 414, 480, 560, 640, 767, 768, 860, 959, 960, 1100, 1440] {
        tab.resize(width, 700)
        expect tab.count(css(".full .count")) == tab.count(css(".full .bar"))
        expect_counts_apart(tab)
        columns = tab.bounding_boxes(css(".full .bars li"))
        expect tab.bounding_boxes(css(".count"))
            .filter(it => not columns.any(column => holds(column, it)))
          == []
      }
    }
  })
}

fn holds(outer: BoundingBox, inner: BoundingBox) -> Bool {
  outer.x <= inner.x and inner.x + inner.width <= outer.x + outer.width and outer.y <= inner.y
}

// ## Tapping

fn touch_screen_of(name: Str, address: Str) -> BrowserTab {
  tab = open_blank_tab()
  tab.add_touch_screen()
  tab.resize(390, 700)
  tab.visit(address)
  sign_in_by_form(tab, name, "a-password")
  tab
}

test "a finger can read whatever a mouse can, in every column of each full-size chart" {
  set_time_limit(5m)
  with_crowd(5, 4, ann => {
    report(ann, "loft", :fine, 21)
    tab = ann.open_tab(screens_with_charts[each(0..screens_with_charts.size)])
    tab.resize(320, 700)
    for position in 1..=tab.count(css(".full .bars li")) {
      column = css(".full .bars li:nth-child({position})")
      tab.tap(column)
      expect tab.is_visible(css("*", text: tab.attribute(column, "data-tip") else "no tip"))
    }
  })
}

test "tapping a column shows its setting and its counts, in place of the last one's" {
  set_time_limit(2m)
  play(() => {
    admin = signed_in("admin")
    (loft, den) = (add_room(admin, "Loft", 20), add_room(admin, "Den", 20))
    for i, name in ["ann", "bo", "cy"] { _ = occupant(name, loft, cold_at: 20 + i) }
    for name in ["di", "ed"] { _ = occupant(name, den, fine_at: 20) }
    _ = occupant("flo", den, cold_at: 18)

    tab = touch_screen_of("ann", "/rooms")
    (at_20, at_21) = (css(".full .bars li:nth-child(6)"), css(".full .bars li:nth-child(7)"))
    tab.tap(at_20)
    expect tab.is_visible(css("*", text: "20°C: 3 cold, 2 fine, 0 hot"))
    tab.tap(at_21)
    expect tab.is_visible(css("*", text: "21°C: 2 cold, 0 fine, 0 hot"))
    expect not tab.is_visible(css("*", text: "20°C: 3 cold, 2 fine, 0 hot"))

    tab.tap("Den")
    tab.tap(at_20)
    expect tab.is_visible(css("*", text: "20°C: 0 cold, 2 fine, 0 hot"))

    // The number under a column counts as part of it.
    (figure, number) =
      (tab.bounding_box(css("figure")), tab.bounding_box(css(".axis span", text: "18")))
    (x, y) = (number.x + number.width / 2.0 - figure.x, number.y + number.height / 2.0 - figure.y)
    tab.finger_down(css("figure"), x, y)
    tab.finger_up()
    expect tab.is_visible(css("*", text: "18°C: 1 cold, 0 fine, 0 hot"))
  })
}

test "a tapped column's counts follow a report, and go if a change of scale takes the column" {
  set_time_limit(2m)
  play(() => {
    (workers, loft) = cold_loft()
    tab = touch_screen_of("ann", "/rooms/{loft}")
    expect tab.is_visible("Tap a column for its counts.")
    tab.tap(css(".full .bars li:nth-child(7)"))
    expect tab.texts(css(".tapped-counts")) == ["21°C: 2 cold, 0 fine, 0 hot"]

    report(workers[1], loft, :fine, 21)
    wait(2s)
    expect tab.texts(css(".tapped-counts")) == ["21°C: 1 cold, 1 fine, 0 hot"]

    signed_in("admin").send(Server.rooms.set_scale(:fahrenheit))
    wait(2s)
    expect tab.is_visible("Tap a column for its counts.")
  })
}

test "a small chart shows no counts, and clicking it opens its room" {
  set_time_limit(2m)
  play(() => {
    (workers, loft) = cold_loft()
    tab = workers[0].open_tab("/rooms")
    expect tab.texts(css(".compact .bars")) == ["Best"]

    // The card's link lies over the chart, so the pointer is aimed at the card.
    (card, small) = (tab.bounding_box(css(".room-card")), tab.bounding_box(css(".compact .bars")))
    tab.point_at(css(".room-card"), card.width / 4.0, small.y + small.height / 2.0 - card.y)
    tab.pointer_down()
    tab.pointer_up()
    expect tab.address() == "/rooms/{loft}"
  })
}
