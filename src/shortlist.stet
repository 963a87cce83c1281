// Ranking a topic's posts. Any number may be on offer, so only those that have a place are held.

// `position` says when it was posted or flagged.
pub data Candidate { post_id: Text, discussion: Size, position: Int }

// The more discussed post wins, or else the one that was posted or flagged first.
spec fn Candidate.beats(self, other: Candidate) -> Bool {
  @discussion > other.discussion or (@discussion == other.discussion and @position < other.position)
}

fn Candidate.rank(self) -> (Int, Int) { (-@discussion, @position) }

// The posts that were left out. Only a proof knows which they are.
pub type LeftOut {
  pub readonly count: Size = 0,
  pub readonly earliest: Int? = none,  // the lowest of their positions
  pub readonly posts: ProofOnly<List<Candidate>> = proof_only([]),
}
  claim @count == @posts.size
  claim match @earliest {
    some(position) => every post in @posts { post.position >= position }
      and any post in @posts { post.position == position }
    none => @count == 0
  }

fn LeftOut.add(edit self, post: Candidate) {
  claim @posts == old @posts + [post]

  @count += 1
  @earliest = min(@earliest else post.position, post.position)
  @posts = proof_only(@posts + [post])
}

pub type Shortlist {
  pub readonly places: Size,
  pub readonly size: Size = 0,  // how many posts it's been given
  pub readonly picked: List<Candidate> = [],
  pub readonly left_out: LeftOut = LeftOut {},
}
  claim @picked.size == min(@places, @size) and @left_out.count == @size - @picked.size

  // Those that were picked have the best first, and none that's left out beats one of them.
  claim every j in 0..@picked.size {
    every i in 0..j { not @picked[j].beats(@picked[i]) }
  }

  claim every winner in @picked {
    every loser in @left_out.posts { not loser.beats(winner) }
  }

pub fn Shortlist.new(places: Size) -> Shortlist {
  claim result.places == places and result.posts().is_empty()

  Shortlist { places }
}

// Each post that it's been given, whether or not it was picked.
pub spec fn Shortlist.posts(self) -> [Candidate] { @picked + @left_out.posts }

pub fn Shortlist.add(edit self, take post: Candidate) {
  claim is_permutation(@posts(), (old self).posts() + [post]) and @places == old @places

  @size += 1

  // Most posts of a long queue end here, which spares them the search.
  rank = post.rank()
  if @picked.size == @places and @picked.last() is some(last) and last.rank() <= rank {
    return @left_out.add(post)
  }

  at = @picked.partition_point(it => it.rank() <= rank)
  @picked.insert(at, post)
  if @picked.size > @places and @picked.pop() is some(worst) { @left_out.add(worst) }
}

// Returns the same posts, with only the best `places` of them picked.
pub fn Shortlist.cut_to(self, places: Size) -> Shortlist {
  require places <= @picked.size
  claim result.picked.size == places and result.size == @size
  claim is_permutation(result.posts(), @posts())

  var left_out = copy @left_out
  for i, post in @picked[places..] {
    invariant left_out.posts == @left_out.posts + @picked[places..][..i]

    left_out.add(post)
  }

  Shortlist { places, size: @size, picked: @picked[..places], left_out }
}
