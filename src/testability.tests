import ./dataset { Change }
import ./intake { Policy, plan, rows, two_oaks }

// Checks the version that these rows would make of the two oaks, if their arrivals were all tested.
fn check_for_testing(text: Str) {
  known = two_oaks()
  start = Change { arrivals: known.records, tags: known.tags }
  change = plan(known, rows(text), Policy { test_percent: 20, may_relabel: true, side: :test })
  check(Divide.after([start]), Divide.after([start, change]))
}

test "an arrival that's linked to training can't be tested, however it's linked" {
  (text, chain) = each(
    ("c,oak,p,", "c -[plant=p]- a"),
    ("c,oak,p,v", "c -[plant=p]- a"),
    ("c,oak,q,\na,oak,q,", "c -[plant=q]- a"),
    ("c,oak,,v\nb,oak,p,", "c -[visit=v]- b -[plant=p]- a"),
    ("c,elm,p,\nd,ash,,", "c -[plant=p]- a"),
  )
  expect check_for_testing(text) fails :linked_to_training(1, Leak { id: "c", chain, .. })
}

test "the arrival that's nearest to training is the one that's named" {
  expect check_for_testing("e,oak,p,w\nd,oak,p,w\nc,oak,q,w\nf,oak,,") fails :linked_to_training(
    3,
    Leak { chain: "d -[plant=p]- a", .. },
  )
}

test "a new group can't be tested if one of its labels isn't trained on" {
  expect check_for_testing("f,ash,,\ne,elm,,\nd,elm,q,\nc,oak,q,") fails :untrained_labels(
    2,
    Record { id: "d", label: "elm", .. },
  )
}

test "a label that's only linked to test records can be tested, though it isn't trained on" {
  check_for_testing("c,elm,q,v\nd,elm,q,")
  expect check_for_testing("c,elm,q,v\nd,elm,r,") fails :untrained_labels(1, Record { id: "d", .. })
}

test "it's the corrected labels that have to be trained on" {
  check_for_testing("a,elm,,\nc,elm,,")
  expect check_for_testing("a,elm,,\nc,oak,,") fails :untrained_labels(1, Record { id: "c", .. })
}

test "a known record's leak or label doesn't stop the arrivals from being tested" {
  check_for_testing(each("b,oak,p,", "b,elm,,") + "\nc,oak,q,")
}
