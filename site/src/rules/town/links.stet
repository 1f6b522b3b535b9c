// Adding, changing and removing a link, and entering one again.
part of town

// How many links of this mode join these two places, in either order.
spec fn count_between(links: [Link], mode: Mode, a: PlaceId, b: PlaceId) -> Int {
  links.count(it => it.mode == mode and ((it.from, it.to) == (a, b) or (it.from, it.to) == (b, a)))
}

// No two places have gained a second link of a mode. An older map may have had several already.
spec fn adds_no_twin(before: [Link], after: [Link]) -> Bool {
  every a: PlaceId {
    every b: PlaceId {
      every mode: Mode {
        count_between(after, mode, a, b) <= max(count_between(before, mode, a, b), 1)
      }
    }
  }
}

pub fn Town.has_twin(self, link: Link) -> Bool { @links.any(other => other.is_twin_of(link)) }

// The position of the link that this one would be entered into. An older map may have a choice.
pub fn Town.quickest_twin(self, link: Link) -> Size? {
  claim (result is none) == not @has_twin(link)
  claim if result is some(at) {
    at < @links.size and @links[at].is_twin_of(link) and every position, other in @links {
      if other.is_twin_of(link) { (@links[at].minutes, at) <= (other.minutes, position) }
    }
  }

  var best: Size? = none
  for at, other in @links {
    if not other.is_twin_of(link) { continue }
    if best is some(earlier) and @links[earlier].minutes <= other.minutes { continue }
    best = at
  }

  best
}

// A link that the town already has gets the new minutes, unless that would lengthen a journey. One
// of another mode goes beside it, or a slow walk could take away a quick bus.
pub fn Town.add_link(edit self, link: Link) {
  // This number checks `max_links`, so it's written out.
  spec can_go_in = if old @has_twin(link) { link.mode != :boots } else { old @links.size < 160 }
  claim succeeds == (can_join(old @places, link) and can_go_in)
  claim if fails {
    identical(self, old self)
  } else if old @quickest_twin(link) is some(at) {
    is_retimed(old self, at, link.minutes, self)
      or (identical(self, old self) and link.minutes > @links[at].minutes)
  } else {
    @links == old @links + [link]
  }

  // Even slower minutes are taken, unless they'd lengthen a journey that's made without boots.
  claim every retimed: Town {
    if succeeds
        and old @quickest_twin(link) is some(at)
        and is_retimed(old self, at, link.minutes, retimed)
        and lengthens_nothing((old self).timetable(false), retimed.timetable(false)) {
      @links == retimed.links
    }
  }

  claim adds_no_twin(old @links, @links)
  claim @places == old @places and @strokes == old @strokes and @lines == old @lines
  claim every worn: Bool {
    lengthens_nothing((old self).timetable(worn), @timetable(worn))
  }

  @check_ends(link)
  if @quickest_twin(link) is some(at) {
    if link.mode == :boots { fail Refusal.twin_boots }
    return @retime_link(at, link.minutes)
  }

  if @links.size >= max_links { fail Refusal.too_many_links }
  @links.push(link)
  proof growth_lengthens_nothing(old self, self, true)   // With the boots on,
  proof growth_lengthens_nothing(old self, self, false)  // and with them off.
}

// No journey gets longer so long as the link's own two places stay as near as it had them. Boots
// don't count for that, since they can be taken off.
fn Town.retime_link(edit self, at: Size, minutes: Minutes) {
  require at < @links.size and @links[at].mode != :boots
  claim is_retimed(old self, at, minutes, self)
    or (identical(self, old self) and minutes > @links[at].minutes)
  claim every other: Town {
    if is_retimed(old self, at, minutes, other)
        and lengthens_nothing((old self).timetable(false), other.timetable(false)) {
      @links == other.links
    }
  }

  claim adds_no_twin(old @links, @links)
  claim @strokes == old @strokes
  claim every worn: Bool {
    lengthens_nothing((old self).timetable(worn), @timetable(worn))
  }

  known = @links[at]
  var retimed = copy self
  retimed.links[at] = Link(known.from, known.to, known.mode, minutes)
  proof matched_link_lengthens_nothing(self, at, minutes, retimed, true)
  proof matched_link_lengthens_nothing(self, at, minutes, retimed, false)
  proof harmless_link_is_matched(self, at, minutes, retimed)
  if retimed.timetable(false).is_as_quick_as(known) { self = retimed }
}

// Whether the towns differ only in that the link at this position has these minutes.
spec fn is_retimed(town: Town, at: Size, minutes: Minutes, retimed: Town) -> Bool {
  known = town.links[at]
  retimed.links
      == town.links[..at] + [Link(known.from, known.to, known.mode, minutes)] + town.links[at + 1..]
    and retimed.places == town.places
    and retimed.lines == town.lines
}

// A link can be saved with its own places and mode, even if an older map has its twin.
pub fn Town.change_link(edit self, at: Size, link: Link) {
  require at < @links.size
  spec makes_twin = old @has_twin(link) and not (old @links)[at].is_twin_of(link)
  claim succeeds == (can_join(old @places, link) and not makes_twin)
  claim adds_no_twin(old @links, @links)
  claim if fails {
    identical(self, old self)
  } else {
    @links == (old @links)[..at] + [link] + (old @links)[at + 1..]
  }

  claim @places == old @places and @strokes == old @strokes and @lines == old @lines

  @check_ends(link)
  if @has_twin(link) and not @links[at].is_twin_of(link) {
    fail if link.mode == :boots { Refusal.twin_boots } else { Refusal.twin_link(link.mode) }
  }

  @links[at] = link
}

pub fn Town.remove_link(edit self, at: Size) {
  require at < @links.size
  claim @links == (old @links)[..at] + (old @links)[at + 1..]
  claim @places == old @places and @strokes == old @strokes and @lines == old @lines

  _ = @links.remove(at)
}

fn Town.check_ends(self, link: Link) {
  if link.from == link.to { fail Refusal.same_place }
  if not @has(link.from) or not @has(link.to) { fail Refusal.unknown_place }
}
