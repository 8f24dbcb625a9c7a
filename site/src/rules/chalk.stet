// The player's chalk marks. Nothing here knows where he is, so a mark can be as wrong as it likes.
import json { Json }
import ./clock { Tick, previous }
import ./ship { Room }
import ./spells { Spell }

// A cross says "not here", and a ring says "here".
pub type Sign = cross | ring

// Each spell is known by its first tick. Its one ring is an entry in a map, so it can't have two.
pub type Chalk { crosses: Set<(Tick, Room)> = Set(), rings: Map<Tick, Room> = Map() }
  // In one spell, no room has both.
  claim every first, room in @rings { not @crosses.has((first, room)) }

pub Chalk is Json

pub fn Chalk.new() -> Chalk { Chalk {} }

pub fn Chalk.ring_in(self, spell: Spell) -> Room? {
  claim every room: Room {
    (result == some(room)) == (@sign_in(spell, room) is some(:ring))
  }

  @rings.get(spell.first)
}

pub fn Chalk.sign_in(self, spell: Spell, room: Room) -> Sign? {
  if @crosses.has((spell.first, room)) { return :cross }
  if @rings.get(spell.first) is some(ringed) and ringed == room { :ring } else { none }
}

// What the room is left with when the player makes this mark in it. The same mark again rubs it
// out.
pub fn Chalk.sign_after(self, spell: Spell, room: Room, made: Sign) -> Sign? {
  claim result == if @sign_in(spell, room) == some(made) { none } else { some(made) }

  if @sign_in(spell, room) is some(sign) and sign == made { none } else { made }
}

// Whether this is the chalk of `before`, but with one room given a sign, or none, in one spell.
pub spec fn Chalk.follows(self, before: Chalk, spell: Spell, room: Room, sign: Sign?) -> Bool {
  every any_spell: Spell {
    every any_room: Room {
      earlier = before.sign_in(any_spell, any_room)
      @sign_in(any_spell, any_room)
        == if any_spell.first != spell.first {
          earlier
        } else if any_room == room {
          sign
        } else if sign is some(:ring) and earlier is some(:ring) {
          // A new ring takes the old one away.
          none
        } else {
          earlier
        }
    }
  }
}

pub fn Chalk.put(edit self, spell: Spell, room: Room, sign: Sign?) {
  claim @follows(old self, spell, room, sign)

  if @sign_in(spell, room) is some(:ring) { _ = @rings.swap_remove(spell.first) }
  _ = @crosses.swap_remove((spell.first, room))
  match sign {
    some(:cross) => _ = @crosses.add((spell.first, room))
    some(:ring) => @rings[spell.first] = room
    none => {}
  }
}

// Whether `other` has every mark that this has.
pub fn Chalk.is_within(self, other: Chalk) -> Bool {
  claim result == every spell: Spell {
    every room: Room {
      @sign_in(spell, room) is none or other.sign_in(spell, room) == @sign_in(spell, room)
    }
  }

  prove every (first, room) in @crosses {
    @sign_in(Spell { first, last: first }, room) is some(:cross)
  }

  prove every first, room in @rings { @sign_in(Spell { first, last: first }, room) is some(:ring) }

  @crosses.all(cross => other.crosses.has(cross))
    and @rings.all((first, room) => other.rings.get(first) == room)
}

pub fn Chalk.is_empty(self) -> Bool {
  claim result == every spell: Spell {
    every room: Room { @sign_in(spell, room) is none }
  }

  @is_within(Chalk())
}

// The marks that this has and `other` hasn't.
pub fn Chalk.without(self, other: Chalk) -> Chalk {
  claim every spell: Spell {
    every room: Room {
      sign = @sign_in(spell, room)
      result.sign_in(spell, room) == if other.sign_in(spell, room) == sign { none } else { sign }
    }
  }

  Chalk {
    crosses: @crosses.difference(other.crosses),
    rings: @rings.filter((first, room) => other.rings.get(first) != room),
  }
}

// These marks, and those of `other` that there's room for.
fn Chalk.joined_by(self, other: Chalk) -> Chalk {
  claim every spell: Spell {
    every room: Room {
      (own, added) = (@sign_in(spell, room), other.sign_in(spell, room))
      has_room = own is none and (added is not some(:ring) or @ring_in(spell) is none)
      result.sign_in(spell, room) == if has_room { added } else { own }
    }
  }

  var rings = @rings
  for first, room in other.rings {
    invariant every tick: Tick {
      is_added = not _rest.has(tick)
        and not @rings.has(tick)
        and other.rings.get(tick) is some(ringed)
        and not @crosses.has((tick, ringed))
      rings.get(tick) == if is_added { other.rings.get(tick) } else { @rings.get(tick) }
    }

    if not @rings.has(first) and not @crosses.has((first, room)) { rings[first] = room }
  }

  crosses = other.crosses.filter(((first, room)) => @rings.get(first) != room)
  Chalk { crosses: @crosses.union(crosses), rings }
}

// This chalk, which was once `before`, with the changes that lead from there to `after`. Where the
// two have both marked a room or ringed a spell since then, this one's mark stays.
pub fn Chalk.merge(self, before: Chalk, after: Chalk) -> Chalk {
  claim if self == before { identical(result, after) }
  claim every spell: Spell {
    every room: Room {
      mark = @sign_in(spell, room)
      is_given_up = before.sign_in(spell, room) == mark and after.sign_in(spell, room) != mark
      mark is none or is_given_up or result.sign_in(spell, room) == mark
    }
  }

  claim every red_marks: List<Tick> {
    if @fits(red_marks) and after.fits(red_marks) { result.fits(red_marks) }
  }

  // The last line would give the same marks, but with those that `before` had first. Saved text
  // keeps their order, so a link that was taken up wouldn't be copied back as it came.
  if self == before { return after }
  @without(before.without(after)).joined_by(after.without(before))
}

// Whether every mark belongs to a spell of the day that has these red marks.
pub fn Chalk.fits(self, red_marks: [Tick]) -> Bool {
  claim result == every spell: Spell {
    every room: Room {
      @sign_in(spell, room) is none or begins_spell(red_marks, spell.first)
    }
  }

  prove every (first, room) in @crosses {
    @sign_in(Spell { first, last: first }, room) is some(:cross)
  }

  prove every first, room in @rings { @sign_in(Spell { first, last: first }, room) is some(:ring) }

  @crosses.all(((first, _)) => begins_spell(red_marks, first))
    and @rings.all((first, _) => begins_spell(red_marks, first))
}

fn begins_spell(red_marks: [Tick], tick: Tick) -> Bool {
  red_marks.is_empty() or red_marks.has(previous(tick))
}
