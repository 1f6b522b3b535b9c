// Drawing and erasing scenery.
part of town

pub fn Town.ink_left(self) -> Int { max_ink - @strokes.sum(stroke => Int(stroke.spots.size)) }

pub fn Town.add_stroke(edit self, stroke: Stroke) {
  claim @places == old @places and @links == old @links and @lines == old @lines

  if stroke.spots.size > @ink_left() { fail Refusal.out_of_ink }
  @strokes.push(stroke)
}

pub fn Town.erase(edit self, is_touched: pure fn(Stroke) -> Bool) {
  claim @places == old @places and @links == old @links and @lines == old @lines
  claim @strokes == (old @strokes).filter(stroke => not is_touched(stroke))

  @strokes.retain(stroke => not is_touched(stroke))
}
