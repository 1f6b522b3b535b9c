// Adding, changing, switching and removing a line.
part of town

pub fn Town.add_line(edit self, line: Line) {
  spec is_new_name = every other in old @lines { other.name != line.name }

  // This number checks `max_lines`, so it's written out.
  claim succeeds == (can_serve(old @places, line) and is_new_name and old @lines.size < 12)
  claim if fails { identical(self, old self) } else { @lines == old @lines + [line] }
  claim @places == old @places and @links == old @links and @strokes == old @strokes
  claim every worn: Bool {
    lengthens_nothing((old self).timetable(worn), @timetable(worn))
  }

  if not can_serve(@places, line) { fail Refusal.unknown_place }
  if @lines.size >= max_lines { fail Refusal.too_many_lines }
  if @lines.any(other => other.name == line.name) { fail Refusal.name_taken }
  @lines.push(line)
  proof growth_lengthens_nothing(old self, self, true)   // With the boots on,
  proof growth_lengthens_nothing(old self, self, false)  // and with them off.
}

pub fn Town.change_line(edit self, at: Size, line: Line) {
  require at < @lines.size
  spec is_own_name = every position, other in old @lines {
    position == at or other.name != line.name
  }

  claim succeeds == (can_serve(old @places, line) and is_own_name)
  claim if fails {
    identical(self, old self)
  } else {
    @lines == (old @lines)[..at] + [line] + (old @lines)[at + 1..]
  }

  claim @places == old @places and @links == old @links and @strokes == old @strokes

  if not can_serve(@places, line) { fail Refusal.unknown_place }
  if @lines.find_where(other => other.name == line.name) is some(owner) and owner != at {
    fail Refusal.name_taken
  }

  @lines[at] = line
}

pub fn Town.switch_line(edit self, at: Size, is_running: Bool) {
  require at < @lines.size
  claim @lines
    == (old @lines)[..at] + [(old @lines)[at].switched(is_running)] + (old @lines)[at + 1..]
  claim @places == old @places and @links == old @links and @strokes == old @strokes
  claim every worn: Bool {
    if is_running {
      lengthens_nothing((old self).timetable(worn), @timetable(worn))
    }
  }

  @lines[at] = @lines[at].switched(is_running)
  proof if is_running {
    growth_lengthens_nothing(old self, self, true)   // With the boots on,
    growth_lengthens_nothing(old self, self, false)  // and with them off.
  }
}

pub fn Town.remove_line(edit self, at: Size) {
  require at < @lines.size
  claim @lines == (old @lines)[..at] + (old @lines)[at + 1..]
  claim @places == old @places and @links == old @links and @strokes == old @strokes

  _ = @lines.remove(at)
}
