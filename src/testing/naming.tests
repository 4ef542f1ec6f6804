// Plays a run of recording, renaming and removing compartments, and checks each reply. The test
// picks a room and then a way to type it, so it knows which names are the same without comparing
// them as the code does.
import sim
import ./replies { expect_name_taken }
import ./ships { Ship }

// These are all different names, though most are close.
const rooms: List<Text> = ["hold", "hōld", "hộld", "ho ld", "ho-ld", "hσld", "hｏld"]
type Room = Int where 0 <= it < 7

// Counts from the first compartment, and wraps around.
type Pick = Int where 0 <= it <= 5

pub type Step = record(Room) | rename(Pick, Room) | keep_name(Pick) | remove(Pick)

const spaces: List<Text> = [" ", "  ", "\t", "\r\n", "\u{a0}", "\u{202f} ", "\u{3000}"]

fn ways_to_type(letter: Char) -> List<Text> {
  match letter {
    ' ' => spaces
    'ō' => ["\u{14d}", "\u{14c}", "o\u{304}", "O\u{304}"]
    'ộ' => ["\u{1ed9}", "\u{1ed8}", "\u{f4}\u{323}", "O\u{323}\u{302}"]
    'σ' => ["σ", "ς", "Σ"]
    else => ["{letter}", "{letter}".upper_ascii()]
  }
}

// Default_Ignorable_Code_Point, from Unicode's DerivedCoreProperties.txt.
const invisible_ranges: List<(u32, u32)> = [
  (0xad, 0xad),
  (0x34f, 0x34f),
  (0x61c, 0x61c),
  (0x115f, 0x1160),
  (0x17b4, 0x17b5),
  (0x180b, 0x180f),
  (0x200b, 0x200f),
  (0x202a, 0x202e),
  (0x2060, 0x206f),
  (0x3164, 0x3164),
  (0xfe00, 0xfe0f),
  (0xfeff, 0xfeff),
  (0xffa0, 0xffa0),
  (0xfff0, 0xfff8),
  (0x1bca0, 0x1bca3),
  (0x1d173, 0x1d17a),
  (0xe0000, 0xe0fff),
]

// They may go anywhere, even inside a run of white space, or between a letter and its accent.
fn with_invisibles(name: Str) -> Text {
  var pieces: List<Text> = name.char_list().map(it => "{it}")
  for _ in 0..Sim.below(3) {
    (first, last) = sim.one_of(invisible_ranges)
    invisible = Char.of(first + u32(Sim.below(last - first + 1))) else panic("none is a surrogate")
    pieces.insert(Sim.below(pieces.size + 1), "{invisible}")
  }

  pieces.join("")
}

fn any_spelling(room: Str) -> Text {
  var typed = sim.one_of(["", sim.one_of(spaces)])
  for letter in room.chars { typed.add(sim.one_of(ways_to_type(letter))) }
  with_invisibles(typed + sim.one_of(["", sim.one_of(spaces)]))
}

data Recorded { id: Int, room: Text, typed: Text }
data Played { ship: Ship, recorded: List<Recorded> }

// The vessel begins with two stored twins, "Hold" and "Hold ", and nothing else.
pub fn play(ship: Ship, steps: [Step]) {
  var played = Played {
    ship,
    recorded: [
      Recorded { id: 1, room: "hold", typed: "Hold" },
      Recorded { id: 2, room: "hold", typed: "Hold " },
    ],
  }

  for step in steps {
    played.act(step)
    expect ship.compartment_names() == played.recorded.map(it => it.typed)
  }
}

fn Played.act(edit self, step: Step) {
  match step {
    :record(room) => @record(rooms[room])
    :rename(pick, room) =>
      @rename(@position(pick) else return, rooms[room], any_spelling(rooms[room]))
    :keep_name(pick) => {
      at = @position(pick) else return
      @rename(at, @recorded[at].room, @recorded[at].typed)
    }
    :remove(pick) => {
      removed = @recorded.remove(@position(pick) else return)
      expect @ship.remove_compartment(removed.id).status() == 204
    }
  }
}

fn Played.position(self, pick: Pick) -> Size? {
  if @recorded.is_empty() { none } else { pick % @recorded.size }
}

fn Played.record(edit self, room: Str) {
  typed = any_spelling(room)
  reply = @ship.record_compartment(typed)
  if @recorded.first_where(it => it.room == room) is some(other) {
    return expect_name_taken(reply, other.id, other.typed)
  }

  expect reply.status() == 201
  @recorded.push(Recorded { id: reply.int_at("id"), room, typed })
}

fn Played.rename(edit self, at: Size, room: Str, typed: Str) {
  id = @recorded[at].id
  reply = @ship.rename_compartment(id, typed)
  if typed != @recorded[at].typed
      and @recorded.first_where(it => it.room == room and it.id != id) is some(other) {
    return expect_name_taken(reply, other.id, other.typed)
  }

  expect reply.status() == 200
  @recorded[at] = Recorded { id, room, typed }
}
