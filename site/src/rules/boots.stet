// Seven-league boots are a link like any other, which takes one stride.
import ./link { Link, PlaceId, stride_minutes }
import ./timetable { Timetable, pairs }

pub fn between(from: PlaceId, to: PlaceId) -> Link {
  claim result.from == from and result.to == to and result.mode == :boots

  Link(from, to, :boots, stride_minutes)
}

pub data Shortcut { from: PlaceId, to: PlaceId, before: Int, after: Int }

// A journey that was impossible without the boots is `opened`. It had no time, so it saves none.
pub data Effect { shortened: List<Shortcut> = [], opened: Int = 0 }

pub fn Effect.minutes_saved(self) -> Int { @shortened.sum(it => it.before - it.after) }

pub fn Effect.best(self) -> Shortcut? { @shortened.max_by(it => it.before - it.after) }

// Counts each two places once, since a journey is the same in both directions.
pub fn effect(real: Timetable, booted: Timetable) -> Effect {
  var found = Effect {}
  for (from, to) in pairs(booted.ids) {
    after = booted.minutes(from, to) else continue
    match real.minutes(from, to) {
      none => found.opened += 1
      some(before) => if after < before {
        found.shortened.push(Shortcut { from, to, before, after })
      }
    }
  }

  found
}

// The boots that would save the most minutes over all the town's journeys, if any would.
pub fn best_pair(times: Timetable) -> Link? {
  ids = times.ids
  minutes = ids.map(from => ids.map(to => times.minutes(from, to)))
  var best: Link? = none, most = 0
  for a in 0..ids.size {
    for b in a + 1..ids.size {
      saved = saved_by(minutes, a, b)
      if saved > most { (best, most) = (between(ids[a], ids[b]), saved) }
    }
  }

  best
}

// A quickest journey takes a new link once at most, so there's no need to search again.
fn saved_by(minutes: [List<Int?>], a: Size, b: Size) -> Int {
  var saved = 0
  for row in minutes {
    to_boots = row[a] else continue
    for to, time in row {
      (some(before), some(from_boots)) = (time, minutes[b][to]) else continue
      saved += max(before - (to_boots + stride_minutes + from_boots), 0)
    }
  }

  saved
}
