// Sets the operator's cuts beside the best ones, and ranks the day's trees by what was lost.
import cores
import ./bucking { has_margin, is_possible, is_sold, worth }
import ./causes { Causes, Improved, has_margin_or_is_hers, is_all_new, is_mix }
import ./plan { Log, fits }
import ./profile { Cm }
import ./tree { Tree }

pub type Review {
  pub readonly tree: Tree,
  pub readonly margin: Cm,
  pub readonly suggested: List<Log>,
  pub readonly loss: Int,  // in cents
  pub readonly causes: Causes,
}
  claim fits(@suggested, @tree.stem.length, @tree.kerf)
  claim every log in @suggested { is_sold(log, @tree.stem, @tree.grades) }
  claim every log in @suggested {
    @tree.grades[log.grade].accepts(@tree.stem, log.start, log.end)
  }
  claim every log in @suggested { has_margin_or_is_hers(log, @tree, @margin) }
  // Following the advice never costs the operator money.
  claim @loss == worth(@suggested) - worth(@tree.logs) and @loss >= 0
  claim @causes.is_split_of(@loss)
  // No mix of her own logs, sold as any grade that they meet, and new ones is worth more.
  claim every rival: List<Log> {
    if is_mix(rival, @tree, @margin) { worth(rival) <= worth(@suggested) }
  }
  // With a margin of 0, no plan at all is worth more.
  claim if @margin == 0 {
    every rival: List<Log> {
      if is_possible(rival, @tree.stem, @tree.grades, @tree.kerf) {
        worth(rival) <= worth(@suggested)
      }
    }
  }
  // A plan that lacks the margin is her own, or else is worth more than any that has it.
  claim (every log in @suggested { has_margin(log, @tree.grades, @margin) })
    or @suggested == @tree.logs
    or every rival: List<Log> {
      if is_all_new(rival, @tree, @margin) { worth(rival) < worth(@suggested) }
    }
  // Cuts that can't be beaten aren't corrected.
  claim if @loss == 0 and (every log in @tree.logs { log.cents > 0 }) { @suggested == @tree.logs }

pub fn Review.new(take tree: Tree, margin: Cm) -> Review {
  claim identical(result.tree, old tree) and result.margin == margin

  Improved { logs: best, causes: split } = causes.improve(tree, margin)
  loss = plan.value(best) - plan.value(tree.logs)

  // If her own cuts are as good as any, a different plan would only look like a correction.
  is_as_good = loss == 0 and tree.logs.all(log => log.cents > 0)
  suggested = if is_as_good { copy tree.logs } else { best }
  Review { tree, margin, suggested, loss, causes: split }
}

// How many of the largest losses she asks to see.
pub type Count = Int where it >= 1

pub spec fn is_largest_first(reviews: [Review]) -> Bool {
  every i in 1..reviews.size { reviews[i - 1].loss >= reviews[i].loss }
}

// Each tree has exactly one review, and the largest losses come first.
pub spec fn is_ranking_of(reviews: [Review], trees: [Tree]) -> Bool {
  is_permutation(reviews.map(review => review.tree), trees) and is_largest_first(reviews)
}

// Puts the largest losses first. Equal ones keep their order.
pub fn rank(edit reviews: List<Review>) {
  claim is_permutation(reviews, old reviews)
  claim is_largest_first(reviews)

  reviews.sort_by(review => -review.loss)
}

pub fn review_day(trees: [Tree], margin: Cm = 0) -> List<Review> {
  claim is_ranking_of(result, trees)
  claim every review in result { review.margin == margin }

  var reviews = cores.map(trees, tree => Review(tree, margin))

  // Whichever core finishes first, each tree has its review, and ranking only moves them.
  prove identical(reviews.map(review => review.tree), trees)
  rank(edit reviews)
  reviews
}
