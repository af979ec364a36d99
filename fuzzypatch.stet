// Makes a patch from two versions of a sequence, and applies it to one that has drifted since.

pub module

part parts/edits, parts/making, parts/placing, parts/proofs, parts/skipping
part parts/definitions/conflicts, parts/definitions/hunks, parts/definitions/no_drift
part parts/definitions/order, parts/definitions/overlaps, parts/definitions/placing
part parts/definitions/skipping

import ./comparing/fewest
import ./comparing/growing { Site }
import ./comparing/script { Edit }
import ./comparing/units { Versions, are_alike, is_between_units }
import ./matching/alignment { Alignment, Pieces }
import ./matching/distance {
  a_copy_has_no_errors, edit_distance, fewest_errors, no_errors_make_a_copy, parts_cost_no_less,
}
import ./matching/search
import ./parts/max_tree { MaxTree }

// One edit, described in terms of the sequence that the patch was made for.
pub data Hunk<T> {
  // The index of the first element to remove, or of the element that an insertion goes in front of.
  position: Size,
  before: List<T> = [],  // The context just before the edit.
  remove: List<T> = [],
  insert: List<T> = [],
  after: List<T> = [],  // The context just after the removed elements.
  // The most insertions, deletions and substitutions by which the target may differ from before,
  // remove and after together. Keep it well below their total size, or any place will do.
  budget: Size,
  // The most errors by which the stretch that it replaces may differ from remove. It's for refusing
  // to overwrite someone else's change, and has no say in where the hunk goes. With 0, a hunk that
  // only inserts and has some context also has to keep the element on one side of it or the other.
  removal_budget: Size? = none,
}

// Describes replacing original[start..end] with `insert`. The hunk has `context` elements on each
// side, or as many as the original has.
pub fn Hunk.from_edit<T: Copy>(
  original: [T],
  start: Size,
  end: Size,
  insert: [T],
  context: Size,
  budget: Size,
  removal_budget: Size? = none,
) -> Hunk<T> {
  require start <= end <= original.size
  claim result.position == start and result.budget == budget
  claim result.removal_budget == removal_budget
  claim identical(result.before[..], original[max(start - context, 0)..start])
    and identical(result.remove[..], original[start..end])
    and identical(result.after[..], original[end..min(end + context, original.size)])
    and identical(result.insert[..], insert)

  Hunk {
    position: start,
    before: copy original[..start].last_items(context),
    remove: copy original[start..end],
    insert: copy insert,
    after: copy original[end..].first_items(context),
    budget,
    removal_budget,
  }
}

// Lets a hunk take more context, until it has no rival and no look-alike. Both are exact matches
// that start within twice the distance of its context. A rival is another match of its context and
// removal in the original. A look-alike is a match of those once the hunk has been applied, or of
// its result before then. If no size rules out both, the hunk only grows until it has no rival.
pub data Growth {
  largest_context: Size,
  distance: Size,  // The search distance that the patch will be applied with.
}

// Returns the hunks that turn the original into the revision, in order of position.
//
// They remove and insert the fewest units. Each separator is a unit, and so is each run of other
// elements, so without `is_separator` each element is one. `equal` is given an element of the
// original first, and needn't be symmetric or transitive. Edits with at most `gap` kept elements
// between them become one hunk.
//
// Each hunk has `context` elements on each side, or as many as the original has, and `growth` may
// add more. It gets `budget`, but no more than half the length of its context and removal together.
pub fn make_patch<T: Copy>(
  original: [T],
  revised: [T],
  equal: pure fn(T, T) -> Bool,
  context: Size,
  budget: Size,
  removal_budget: Size? = none,
  is_separator: pure fn(T) -> Bool = stands_alone,
  gap: Size = 0,
  growth: Growth? = none,
) -> List<Hunk<T>> {
  claim never panics except ["deep recursion"]
  claim terminates

  // The hunks are in order and apart, and what's between them is equal in the two versions.
  claim turns_into(result, original.size, revised.size, original, revised, equal)
  claim every i, hunk in result {
    every j in 0..i { result[j].end() + gap < hunk.position }
  }

  // So long as each element equals itself, they match the original exactly where they say.
  claim if every element in original { equal(element, element) } {
    every hunk in result { is_in_place(original, hunk, equal) }
  }

  // They make the edits that are found among the versions' units, and claimed there to be the best.
  spec versions = Versions.new(original, revised, is_separator)
  spec edits = edits_for_hunks(versions, gap, equal)
  claim result.size == edits.size
    and every i, hunk in result { makes(hunk, edits[i], original, revised) }
  claim every change in edits { splits_no_word(change, original, revised, is_separator) }

  // Each has the context and the budgets that were asked for.
  claim every hunk in result {
    has_its_context(hunk, original, context, growth, equal)
      and hunk.budget == min(budget, hunk.pattern().size / 2)
      and hunk.removal_budget == removal_budget
  }

  changes = edits_for_hunks(Versions.new(original, revised, is_separator), gap, equal)
  hunks = changes.map(change => {
    size = context_for(change, original, revised, context, growth, equal)
    hunk_for(change, original, revised, size, budget, removal_budget)
  })

  proof hunks_make_the_edits(hunks, changes, changes.size, original, revised, equal)
  proof script.all_are_apart(changes, gap)
  hunks
}

// If the caller has no test for separators, every element is one.
pub fn stands_alone<T>(_element: T) -> Bool { true }

// What became of a hunk.
pub type Outcome = applied(Placement) | rejected(Rejection)

pub data Placement {
  // How much later than expected the match starts, counting from the start of the hunk's context.
  offset: Int,
  errors: Size,
  // The hunk's insertion replaced target[start..end].
  start: Size,
  end: Size,
}

pub type Rejection =
  | out_of_range  // No part of the target is within the search distance.
  | no_match  // Every place within the search distance has more errors than the budget.
  | overlaps(hunk: Size)  // Its edit collides with that of the applied hunk that has this index.
  | conflict(place: Placement)  // It would have gone here, but its removal budget forbids that.
  | already_applied(offset: Int)  // Its result starts this much later than its context is expected.

Outcome is Shown {
  fn text(self) -> Text {
    match self {
      :applied(place) =>
        "applied at offset {place.offset} with {place.errors.with_noun("error", "errors")}"
      :rejected(:out_of_range) => "rejected: the search window is outside the target"
      :rejected(:no_match) => "rejected: no match within its budget"
      :rejected(:overlaps(hunk)) => "rejected: overlaps hunk {hunk}"
      :rejected(:conflict(place)) =>
        "rejected: conflicts with a change at {place.start}..{place.end}"
      :rejected(:already_applied(offset)) => "rejected: already applied at offset {offset}"
    }
  }
}

pub data Patched<T> {
  items: List<T>,
  outcomes: List<Outcome>,  // There's one for each hunk, in the order that they were given.
  order: List<Size>,  // The indexes of the applied hunks, in the order of their edits in items.
}

// Returns a patched copy of the target, and what became of each hunk.
//
// Each hunk is looked for in the unpatched target, up to `distance` elements either side of its own
// position, so the hunks may be in any order. `equal` is given an element of a hunk and then one of
// the target, and needn't be symmetric or transitive, so it can have wildcards.
//
// With `skip_applied`, a hunk is rejected if an exact copy of its before, insertion and after is
// within the distance, unless the hunk has an exact match that's nearer or contains the copy. One
// that's a conflict or has no match keeps that rejection, unless the copy reaches the target's end
// on each side that has no context. If the whole patch fits with no drift, nothing is skipped.
pub fn apply<T: Copy>(
  target: [T],
  hunks: [Hunk<T>],
  distance: Size,
  equal: pure fn(T, T) -> Bool,
  skip_applied: Bool = false,
) -> Patched<T> {
  claim never panics
  claim terminates

  // The rules. Each of these claims is a whole rule, in the terms of parts/definitions/.

  // Every hunk is reported.
  claim result.outcomes.size == hunks.size

  // Just the hunks that are already applied are skipped, and only if the caller asks for that.
  spec has_no_drift =
    (every hunk in hunks { is_in_place(target, hunk, equal) }) and are_disjoint(hunks)
  claim every i, outcome in result.outcomes {
    if skip_applied and not has_no_drift {
      is_skipped_if_applied(outcome, target, hunks[i], distance, equal)
    } else {
      not outcome.is_skipped()
    }
  }

  // Each other hunk goes to its best place, or is rejected for just the reason that's given.
  claim every i, outcome in result.outcomes {
    if outcome is :rejected(:overlaps(other)) {
      gives_way_to(other, i, target, hunks, result.outcomes, distance, equal)
    } else {
      outcome.is_skipped() or is_right_alone(outcome, target, hunks[i], distance, equal)
    }
  }

  // The applied hunks' edits are apart and in order, and nothing else in the target changes.
  claim lists_the_applied(result.order, result.outcomes)
    and are_apart(result.order, result.outcomes)
    and is_in_sequence(result.order, hunks, result.outcomes)
  claim identical(result.items, spliced(target, hunks, result.outcomes, result.order, target.size))

  // With no drift, every hunk is applied just where it says, and the result is ordinary patching's.
  claim if has_no_drift {
    (every i, outcome in result.outcomes { is_unmoved(outcome, hunks[i]) })
      and is_plain_order(result.order, hunks)
      and identical(result.items, patched_plainly(target, hunks, result.order))
  }

  // The cross-checks. These follow from the rules, and add none. Each names a harm that mustn't
  // happen, to catch a slip that a rule's definition shares with the code.

  // Placing.
  claim every i, outcome in result.outcomes {
    is_only_applied_within_limits(outcome, target, hunks[i], distance, equal)
      and takes_any_intact_copy(outcome, target, hunks[i], distance, equal)
      and removes_what_it_meant_to(outcome, target, hunks[i], equal)
  }

  // Conflicts.
  claim every i, outcome in result.outcomes {
    overwrites_nothing_if_strict(outcome, target, hunks[i], equal)
      and keeps_a_neighbor_if_strict(outcome, target, hunks[i], equal)
      and only_conflicts_with_a_change(outcome, target, hunks[i], equal)
  }

  // Skipping.
  claim every i, outcome in result.outcomes {
    is_only_skipped_at_its_result(outcome, target, hunks[i], equal)
      and only_hides_a_refusal_if_closed_in(outcome, target, hunks[i], distance, equal)
      and if skip_applied {
        is_not_forced_onto_its_result(outcome, target, hunks[i], distance, equal)
          and is_not_refused_near_its_result(outcome, target, hunks[i], distance, equal)
      }
  }

  // Overlaps and order.
  claim every i, outcome in result.outcomes {
    never_loses_to_a_worse_match(outcome, result.outcomes, target, hunks[i], distance, equal)
  }

  claim never_overlap(result.outcomes)
  claim keeps_the_original_order(result.order, hunks, result.outcomes)

  var outcomes = hunks.map(hunk => locate(target, hunk, distance, equal))
  if skip_applied and has_drifted(hunks, outcomes) {
    reject_already_applied(edit outcomes, target, hunks, distance, equal)
  }

  order = reject_overlaps(edit outcomes, sequence_order(hunks, outcomes), hunks)
  proof unmoved_hunks_patch_plainly(target, hunks, outcomes, order)
  Patched { items: splice(target, hunks, outcomes, order), outcomes, order }
}
