// The library's entry point: from a shop to its plan.
import random
import ./draft { Draft }
import ./needs { Needs }
import ./plan { Plan }
import ./search
import ./shop { Shop }

// The seed is fixed, so that the same shop always gets the same plan.
const seed = 1

// No layout was found with every staple's minimum. `missing` has the packs that the closest lacked.
pub data StaplesDoNotFit { missing: List<(Text, Int)> }

pub StaplesDoNotFit is Shown {
  fn text(self) -> Text {
    lacks = @missing.map(((name, packs)) => "{packs.with_noun("pack", "packs")} of \"{name}\"")
    "found no room for every staple's minimum. The closest layout lacks {lacks.join(", ")}"
  }
}

pub fn plan(shop: Shop) -> Plan {
  claim if succeeds { result.is_sound(shop) }

  shop.check_names()
  var rng = random.new(seed)
  empty = Draft.empty(shop)
  needs = Needs.of(empty)
  packed = search.pack(empty, needs, edit rng)
  check_staples(packed, needs)
  draft = search.improve(packed, needs, edit rng)
  Plan.of(shop, draft.to_layout()) catch _ {
    panic("the search only makes layouts that keep the rules")
  }
}

fn check_staples(draft: Draft, needs: Needs) {
  missing = needs.staples
    .map(staple => (Text(draft.shop.products[staple.product].name), staple.missing_packs(draft)))
    .filter(((_, packs)) => packs > 0)
  if not missing.is_empty() { fail StaplesDoNotFit { missing } }
}
