// The numbered cards of one series. Card n is the same however many cards are asked for.
import random { Rng }
import ./design { Aim, Puzzle, Style }
import ./likeness { Profile }
import ./motion
import ./outline { Outline }

pub type CardNumber = Int where it >= 1

pub type Card {
  pub readonly series: Int,
  pub readonly number: CardNumber,
  pub readonly puzzle: Puzzle,
}
  // A regular sees only the outline, so a card is never rated by how its pieces happened to be
  // laid.
  claim @puzzle.is_most_telling()

pub fn Card.new(series: Int, number: CardNumber, found: Puzzle) -> Card {
  claim result.series == series and result.number == number
  claim result.puzzle.silhouette == found.silhouette and identical(result.puzzle.pose, found.pose)
  claim if found.is_most_telling() { result.puzzle.figure == found.figure }

  Card { series, number, puzzle: found.most_telling() }
}

// Such as 1-007, for series 1's card 7.
pub fn Card.name(self) -> Text { "{@series}-{@number.zero_pad(3)}" }

// No figure was found that's unlike all of the earlier ones.
pub data RanOut { number: CardNumber }

// `silhouettes` has the outline of each card so far, and `dealt` has their profiles.
pub type Series {
  number: Int,
  rng: Rng,
  dealt: List<Profile>,
  silhouettes: ProofOnly<List<Outline>>,
}
  // No silhouette is an earlier one that has been moved, turned or flipped over.
  claim every later in 0..@silhouettes.size, earlier in 0..later {
    not motion.are_congruent(@silhouettes[earlier], @silhouettes[later])
  }
  claim @dealt.size == @silhouettes.size
    and every at in 0..@dealt.size { @dealt[at].describes(@silhouettes[at]) }
  claim every later in 0..@dealt.size, earlier in 0..later {
    not @dealt[earlier].is_like(@dealt[later])
  }

pub fn Series.new(number: Int) -> Series {
  claim result.silhouettes.size == 0

  Series { number, rng: random.new(number), dealt: [], silhouettes: proof_only([]) }
}

pub spec fn Series.dealt_count(self) -> Int { @dealt.size }

// The aims take turns, so that any run of cards is a mix of easy and hard.
fn aim_of(number: CardNumber) -> Aim { Aim.all[(number - 1) % Aim.all.size] }

// Symmetric figures are few, and compact ones are fewest, so a card soon settles for a free one.
const symmetric_attempts = 4
pub const usual_attempts = 500

// Every third card tries to be symmetric.
fn style_of(number: CardNumber, attempt: Int) -> Style {
  if number % 3 == 1 and attempt < symmetric_attempts { :symmetric } else { :free }
}

pub fn Series.deal(edit self, attempts: Size = usual_attempts) -> Card {
  claim if succeeds { @dealt == old @dealt + [Profile(result.puzzle.silhouette)] }
  claim if succeeds {
    @silhouettes == old @silhouettes + [result.puzzle.silhouette]
  }

  claim if succeeds { result.number == @dealt.size }
  claim if fails { @dealt == old @dealt and @silhouettes == old @silhouettes }

  card_number = @dealt.size + 1
  for attempt in 0..attempts {
    puzzle =
      design.search(aim_of(card_number), style_of(card_number, attempt), edit @rng) else continue
    profile = Profile(puzzle.silhouette)
    if @dealt.any(earlier => earlier.is_like(profile)) { continue }
    prove every at in 0..@dealt.size {
      not motion.are_congruent(@silhouettes[at], puzzle.silhouette)
    } by {
      likeness.likeness_is_congruence(@silhouettes[at], puzzle.silhouette, @dealt[at], profile)
    }

    @dealt.push(profile)
    @silhouettes = proof_only(@silhouettes + [puzzle.silhouette])
    return Card(@number, card_number, puzzle)
  }

  fail RanOut { number: card_number }
}
