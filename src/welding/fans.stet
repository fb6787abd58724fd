// The corners that seams have brought together form a *fan*, which becomes one vertex.

pub type Fans {
  // Each corner's fan, which is named by the corner whose place it takes.
  pub readonly of: List<u32>,
  // The corners of each fan, as a circular list.
  pub readonly next: List<u32>,
  pub readonly sizes: List<u32>,
  // How far round that list each corner is from the one that names the fan.
  pub readonly steps: ProofOnly<List<u32>>,
}
  claim @next.size == @of.size and @sizes.size == @of.size and @steps.size == @of.size
  claim every corner, fan in @of { fan < @of.size and @next[corner] < @of.size }
  claim every corner, fan in @of {
    @of[fan] == fan and @steps[fan] == 0 and @steps[corner] < @sizes[fan]
  }
  // Going round a fan for as many steps as its size visits all of its corners, and no others.
  claim every corner, fan in @of {
    @of[@next[corner]] == fan
      and @steps[@next[corner]]
        == if @steps[corner] + 1 < @sizes[fan] { @steps[corner] + 1 } else { 0 }
  }
  claim every a in 0..@of.size {
    every b in 0..@of.size { a == b or @of[a] != @of[b] or @steps[a] != @steps[b] }
  }

// Begins with every corner by itself.
pub fn Fans.new(corners: Size) -> Fans {
  claim result.of.size == corners and every corner, fan in result.of { fan == corner }

  alone = List.filled_by(corners, corner => u32(corner))
  Fans {
    of: alone,
    next: alone,
    sizes: List.filled(corners, u32(1)),
    steps: proof_only(alone.map(_ => u32(0))),
  }
}

pub spec fn Fans.has(self, fan: Int) -> Bool { 0 <= fan < @of.size and @of[fan] == fan }

pub fn Fans.merge(edit self, staying: Int, moving: Int) {
  proved require @has(staying) and @has(moving) and staying != moving
  claim @of.size == (old @of).size
  claim every corner, fan in old @of {
    @of[corner] == if fan == moving { staying } else { fan }
  }

  spec before = self
  var corner = moving
  for step in 0..@sizes[moving] {
    invariant @of.size == before.of.size and 0 <= corner < @of.size and before.of[corner] == moving
    invariant step == @sizes[moving] or @steps[corner] == step
    invariant every at, fan in before.of {
      @of[at] == if fan == moving and @steps[at] < step { staying } else { fan }
    }

    @of[corner] = u32(staying)
    corner = @next[corner]
  }

  @next.swap(staying, moving)
  @sizes[staying] += @sizes[moving]
  @steps =
    proof_only(range_list(0, @of.size).map(at => before.step_after_merge(at, staying, moving)))
}

// The moving fan's corners come straight after the one that names the other, and its own is last.
spec fn Fans.step_after_merge(self, corner: Int, staying: Int, moving: Int) -> u32 {
  if not (0 <= corner < @of.size and @has(moving)) { return 0 }

  is_later = corner == moving or (@of[corner] == staying and corner != staying)
  u32.of(Int(@steps[corner]) + if is_later { Int(@sizes[moving]) } else { 0 }) else 0
}
