// Which other rooms' settings would suit a worker better than their own.
import server/backend { User }
import ../share/comfort { Comfort, Feeling }
import ../share/temperature { Setting }
import ./access
import ./state { State }

pub data Suggestion { key room_id: Text, name: Text, setting: Setting }

// Someone who hasn't chosen a room has nothing to compare with, and gets none.
export query better_rooms(user: User, db: State) -> List<Suggestion> {
  spec person = access.comfort_of(db, user.id) else Comfort {}
  claim if db.seats.row(user.id) is none { succeeds and result.is_empty() }
  claim if db.seats.row(user.id) is some(own_id) and db.rooms.row(own_id) is some(here) {
    succeeds and every it: Suggestion {
      result.has(it) == (is_listed(it, db) and suits_better(it.setting, here.setting, person))
    }
  }

  claim if succeeds { has_fine_first(result, person) }

  own_room = access.room(db, access.own_room_id(db, user) else return [])
  rooms = access.rooms(db)
    .map(((room_id, room)) => Suggestion { room_id, name: room.name, setting: room.setting })
  better_than(own_room.setting, access.own_comfort(db, user), rooms)
}

// Gives the rooms where the person is known to be fine first.
fn better_than(current: Setting, person: Comfort, rooms: [Suggestion]) -> List<Suggestion> {
  claim is_permutation(result, rooms.filter(it => suits_better(it.setting, current, person)))
  claim has_fine_first(result, person)

  // Nobody is pointed to a room that would bother them, or away from one where they're fine.
  claim every it in result { rooms.has(it) and not bothers(it.setting, person) }
  claim if person.is_fine(current) and not bothers(current, person) { result.is_empty() }

  // Someone who is bothered is told of every room where they wouldn't be.
  claim if bothers(current, person) {
    every it in rooms { bothers(it.setting, person) or result.has(it) }
  }

  to_beat = ease(person.feeling_at(current))
  rooms
    .filter(room => ease(person.feeling_at(room.setting)) > to_beat)
    .sorted_by(room => -ease(person.feeling_at(room.setting)))
}

table ease(feeling: Feeling?) -> Int {
  some(:fine) => 2
  none        => 1
  else        => 0
}

// ## The rules in NOTES.md, which the claims above compare the code with

spec fn bothers(setting: Setting, person: Comfort) -> Bool {
  person.is_cold(setting) or person.is_hot(setting)
}

spec fn suits(setting: Setting, person: Comfort) -> Bool {
  person.is_fine(setting) and not bothers(setting, person)
}

spec fn suits_better(there: Setting, here: Setting, person: Comfort) -> Bool {
  (suits(there, person) and not suits(here, person))
    or (bothers(here, person) and not bothers(there, person))
}

spec fn has_fine_first(rooms: [Suggestion], person: Comfort) -> Bool {
  every j in 0..rooms.size {
    every i in 0..j {
      suits(rooms[i].setting, person) or not suits(rooms[j].setting, person)
    }
  }
}

spec fn is_listed(room: Suggestion, db: State) -> Bool {
  db.rooms.row(room.room_id) is some(saved)
    and saved.name == room.name
    and saved.setting == room.setting
}
