import random
import ./analysis { Analysis, Conclusions }
import ./estimate { Estimate }
import ./testing/worlds { random_world }

test "the shared pages' group has the figures of the report without --site" (seed: u32) {
  var rng = random.new(seed)
  world = random_world(edit rng)
  compared = Set.of(world.compared)
  shared = Site(world.audit, compared, world.worth).comparisons
    .first_where(comparison => comparison.group.auditors == compared)
  analyzed = Analysis(world.audit, compared, world.worth)
  expect (shared?.group.pages else Set()) == analyzed.sample.pages
  match analyzed.outcome {
    :no_estimate(_) => expect shared?.estimate is none
    :estimated(usual) => {
      expect shared?.estimate is some(own) and own.overlap == analyzed.overlap
      expect shared?.estimate is some(own)
        and own.figures == Conclusions {
          ..usual,
          estimate: Estimate { ..usual.estimate, found_on_all_pages: usual.estimate.found },
        }
    }
  }
}
