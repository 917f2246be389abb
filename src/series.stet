// The numbered cards that one seed gives. Card n is the same however many cards are asked for.
import random { Rng }
import ./design { Aim, Puzzle, Style }
import ./likeness { Profile }
import ./motion
import ./outline { Outline }

pub type Number = Int where it >= 1

pub type Card { pub readonly seed: Int, pub readonly number: Number, pub readonly puzzle: Puzzle }
  // A regular sees only the outline, so a card is never rated by how its pieces happened to be
  // laid.
  claim @puzzle.is_most_telling()

pub fn Card.new(seed: Int, number: Number, found: Puzzle) -> Card {
  claim result.seed == seed and result.number == number
  claim result.puzzle.silhouette == found.silhouette and identical(result.puzzle.pose, found.pose)
  claim if found.is_most_telling() { result.puzzle.figure == found.figure }

  Card { seed, number, puzzle: found.most_telling() }
}

// Such as 1-007, for series 1's card 7.
pub fn Card.name(self) -> Text { "{@seed}-{@number.zero_pad(3)}" }

// No figure was found that's unlike all of the earlier ones.
pub data RanOut { number: Number }

// `silhouettes` has the outline of each card so far, and `dealt` has their profiles.
pub type Series { seed: Int, rng: Rng, dealt: List<Profile>, silhouettes: ProofOnly<List<Outline>> }
  // No silhouette is an earlier one that has been moved, turned or flipped over.
  claim every later in 0..@silhouettes.size, earlier in 0..later {
    not motion.are_congruent(@silhouettes[earlier], @silhouettes[later])
  }
  claim @dealt.size == @silhouettes.size
    and every at in 0..@dealt.size { @dealt[at].describes(@silhouettes[at]) }
  claim every later in 0..@dealt.size, earlier in 0..later {
    not @dealt[earlier].is_like(@dealt[later])
  }

pub fn Series.new(seed: Int) -> Series {
  claim result.silhouettes.size == 0

  Series { seed, rng: random.new(seed), dealt: [], silhouettes: proof_only([]) }
}

pub spec fn Series.dealt_count(self) -> Int { @dealt.size }

// The aims take turns, so that any run of cards is a mix of easy and hard.
fn aim_of(number: Number) -> Aim { Aim.all[(number - 1) % Aim.all.size] }

// Symmetric figures are few, and compact ones are fewest, so a card soon settles for a free one.
const symmetric_attempts = 4
pub const usual_attempts = 500

// Every third card tries to be symmetric.
fn style_of(number: Number, attempt: Int) -> Style {
  if number % 3 == 1 and attempt < symmetric_attempts { :symmetric } else { :free }
}

pub fn Series.deal(edit self, attempts: Size = usual_attempts) -> Card {
  claim if succeeds { @dealt == old @dealt + [Profile(result.puzzle.silhouette)] }
  claim if succeeds {
    @silhouettes == old @silhouettes + [result.puzzle.silhouette]
  }

  claim if succeeds { result.number == @dealt.size }
  claim if fails { @dealt == old @dealt and @silhouettes == old @silhouettes }

  number = @dealt.size + 1
  for attempt in 0..attempts {
    puzzle = design.search(aim_of(number), style_of(number, attempt), edit @rng) else continue
    profile = Profile(puzzle.silhouette)
    if @dealt.any(earlier => earlier.is_like(profile)) { continue }
    prove every at in 0..@dealt.size {
      not motion.are_congruent(@silhouettes[at], puzzle.silhouette)
    } by {
      likeness.likeness_is_congruence(@silhouettes[at], puzzle.silhouette, @dealt[at], profile)
    }

    @dealt.push(profile)
    @silhouettes = proof_only(@silhouettes + [puzzle.silhouette])
    return Card(@seed, number, puzzle)
  }

  fail RanOut { number }
}
