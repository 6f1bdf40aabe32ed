// Compares the phone numbers of two texts. The server refuses a translation by this, and the page
// uses it to warn people as they type. What's proved here holds whichever numbers are found.
import ./phones/finder { Phone }

pub fn find(text: Str) -> List<Phone> {
  finder.pieces(text)
    .filter_map(piece => if piece is :phone(phone) { some(copy phone) } else { none })
}

// Their order doesn't matter, and nor do repeats.
pub fn are_same(text: Str, other: Str) -> Bool {
  claim result == (has_all_of(text, other) and has_all_of(other, text))

  (ours, theirs) = (find(text), find(other))
  missing_from(theirs, ours).is_empty() and missing_from(ours, theirs).is_empty()
}

// Whether they have the same numbers, in the order in which each is first given.
pub fn are_in_same_order(text: Str, other: Str) -> Bool {
  claim if result { are_same(text, other) }

  as_first_given(text) == as_first_given(other)
}

fn as_first_given(text: Str) -> List<Text> {
  claim every dialed: Text { result.has(dialed) == gives(text, dialed) }

  Set.of(find(text).map(phone => copy phone.dialed)).into_list()
}

// The numbers that `text` has and `other` lacks.
pub fn only_in(text: Str, other: Str) -> List<Phone> {
  claim result == find(text).filter(phone => not gives(other, phone.dialed))

  missing_from(find(other), find(text))
}

// Whether one of a text's numbers is dialed that way.
pub spec fn gives(text: Str, dialed: Str) -> Bool {
  any phone in find(text) { phone.dialed == dialed }
}

pub spec fn has_all_of(text: Str, other: Str) -> Bool {
  every phone in find(other) { gives(text, phone.dialed) }
}

// So a number can't drift through a series of changes that each pass.
pub proof fn sameness_carries_over(first: Str, second: Str, third: Str) {
  require are_same(first, second)
  claim are_same(first, third) == are_same(second, third)
  claim are_same(third, first) == are_same(third, second)
}

// The page's checklist and the refusal name a number exactly if the comparison fails.
pub proof fn differences_are_named(text: Str, other: Str) {
  claim are_same(text, other)
    == (only_in(text, other).is_empty() and only_in(other, text).is_empty())
}

fn missing_from(others: [Phone], phones: [Phone]) -> List<Phone> {
  phones.filter(phone => not others.any(it => it.dialed == phone.dialed))
}

pub fn listed(phones: [Phone]) -> Text { phones.map(phone => phone.name()).join(", ") }
