// Every check on the shop's names: that they're distinct, that each brand and category is spelled
// in one way, and that deals and placing rules name goods and shelves that the shop has.
part of shop

// A slip in the shop's names, which would make the plan wrong or ambiguous. A `path` says
// where in the placing rules it is, as in `placing[0].goods`.
pub type Mistake =
  | repeated_name(Text)
  | two_spellings(Text, Text)
  | unknown_goods(deal: Text)
  | unknown_rule_goods(path: Text)
  | unknown_shelf(path: Text, name: Text)
  | on_both_sides(path: Text, product: Text)

pub Mistake is Shown {
  fn text(self) -> Text {
    match self {
      :repeated_name(name) => "the name \"{name}\" is used twice"
      :two_spellings(first, second) =>
        "\"{with_codes(first)}\" is also spelled \"{with_codes(second)}\""
      :unknown_goods(name) => "a condition of the deal \"{name}\" matches none of the products"
      :unknown_rule_goods(path) => "\"{path}\": matches none of the products"
      :unknown_shelf(path, name) => "\"{path}\": no shelf is named \"{name}\""
      :on_both_sides(path, name) => "\"{path}\": \"{name}\" is on both sides of the rule"
    }
  }
}

pub spec fn Shop.has_distinct_products(self) -> Bool {
  every later in 0..@products.size {
    every at in 0..later { @products[at].name != @products[later].name }
  }
}

spec fn has_one_spelling(labels: [Name]) -> Bool {
  every first in labels {
    every second in labels {
      spelling_key(first) != spelling_key(second) or first == second
    }
  }
}

// A deal can't count the wrong goods, or overlook a rival, through a slip in a name.
pub spec fn Shop.has_clear_names(self) -> Bool {
  @has_distinct_products()
    and has_one_spelling(@products.map(product => product.category))
    and has_one_spelling(@products.filter_map(product => product.brand))
}

// Fails with the first mistake.
pub fn Shop.check_names(self) fails Mistake {
  claim if succeeds { @has_clear_names() }

  check_distinct(@shelves.map(shelf => shelf.name))
  check_distinct(@products.map(product => product.name))
  check_spelling(@products.map(product => product.category))
  check_spelling(@products.filter_map(product => product.brand))
  check_distinct(@deals.map(offer => offer.name))
  for offer in @deals {
    for condition in offer.conditions { @check_condition(condition, offer.name) }
  }

  for at, rule in @placing { @check_rule(rule, "placing[{at}]") }
}

fn check_distinct(names: [Name]) {
  claim if succeeds {
    every later in 0..names.size {
      every at in 0..later { names[at] != names[later] }
    }
  }

  var seen = Set<Text>()
  for name in names {
    if not seen.add(unicode.name_key(name)) { fail Mistake.repeated_name(name) }
  }
}

// "Drinks" beside "drinks" would split a category in two, and overstate a brand's share of it.
fn check_spelling(labels: [Name]) {
  claim if succeeds { has_one_spelling(labels) }

  var spellings = Map<Text, Text>()
  for at, label in labels {
    invariant every earlier in 0..at {
      spellings.get(spelling_key(labels[earlier])) == labels[earlier]
    }

    first = spellings.get_or_insert(spelling_key(label), label)
    if first != label { fail Mistake.two_spellings(first, label) }
  }
}

fn Shop.check_condition(self, condition: Condition, deal_name: Str) fails Mistake {
  if @products.any(product => condition.is_helped_by(product)) { return }

  var labels: List<Labels> = [
    Labels { brand: condition.goods().brand, category: condition.goods().category },
  ]
  if condition is :share(wanted) {
    labels.push(Labels { brand: none, category: wanted.category })
  }

  fail @why_unmatched(labels, otherwise: :unknown_goods(deal_name))
}

// A rule with a slip in a name would do nothing, or keep goods off a shelf that was meant for them.
fn Shop.check_rule(self, rule: Rule, path: Str) fails Mistake {
  match rule {
    :only_on(only) => {
      @check_goods(only.goods, "{path}.goods")
      for position, name in only.shelves {
        if not @shelves.any(shelf => shelf.name == name) {
          fail Mistake.unknown_shelf("{path}.shelves[{position}]", name)
        }
      }
    }
    :apart(apart) => {
      @check_goods(apart.goods, "{path}.goods")
      for position, others in apart.from {
        @check_other_side(apart.goods, others, "{path}.from[{position}]")
      }
    }
    :together(together) => @check_goods(together.goods, "{path}.goods")
  }
}

fn Shop.check_goods(self, goods: RuleGoods, path: Str) fails Mistake {
  if @products.any(product => goods.includes(product)) { return }
  fail @why_unmatched(
    [Labels { brand: goods.brand, category: goods.category }],
    otherwise: :unknown_rule_goods(path),
  )
}

fn Shop.check_other_side(self, goods: RuleGoods, others: RuleGoods, path: Str) fails Mistake {
  @check_goods(others, path)
  for product in @products {
    if goods.includes(product) and others.includes(product) {
      fail Mistake.on_both_sides(path, product.name)
    }
  }
}

// A brand and a category, as a deal or a rule spells them.
type Labels { brand: Name?, category: Name? }

// The mistake in a deal or a rule that matches no product. If it's a slip that can't be seen, the
// owner has to be shown it.
fn Shop.why_unmatched(self, labels: [Labels], take otherwise: Mistake) -> Mistake {
  for named in labels {
    @check_unseen_slips(named.brand, named.category) catch slip { return slip }
  }

  otherwise
}

// Fails if a product has this brand or category but for an invisible character or an unusual space.
pub fn Shop.check_unseen_slips(self, brand: Name?, category: Name?) fails Mistake {
  for product in @products {
    for (known, named) in [(product.brand, brand), (some(product.category), category)] {
      if known is some(first)
          and named is some(second)
          and first != second
          and has_unseen(first + second)
          and spelling_key(first) == spelling_key(second) {
        fail Mistake.two_spellings(first, second)
      }
    }
  }
}

// Labels have the same key if they differ only in case, in how an accent was typed, in invisible
// characters, in outer spaces, or in the kind or number of spaces between their words.
fn spelling_key(label: Str) -> Text { visible_words(unicode.name_key(label)) }

// It never tells apart two labels that differ only in case or outer spaces.
pub proof fn key_ignores_case(first: Str, second: Str) {
  claim if unicode.name_key(first) == unicode.name_key(second) {
    spelling_key(first) == spelling_key(second)
  }
}

fn visible_words(label: Str) -> Text {
  var visible = ""
  for letter in label.chars {
    if not unicode.is_default_ignorable(letter) { visible.push_char(letter) }
  }

  // An invisible character may have stood between a letter and its accent.
  unicode.nfc(unicode.words(visible).join(" "))
}

// The label with a code, such as <U+200B>, for each invisible character and unusual space.
fn with_codes(label: Str) -> Text {
  var shown = ""
  for letter in label.chars {
    if is_unseen(letter) {
      shown.add("<U+{Int(letter).hex(4).upper_ascii()}>")
    } else {
      shown.push_char(letter)
    }
  }

  shown
}

fn has_unseen(label: Str) -> Bool { label.chars.any(letter => is_unseen(letter)) }

fn is_unseen(letter: Char) -> Bool {
  unicode.is_default_ignorable(letter) or (letter.is_space() and letter != ' ')
}
