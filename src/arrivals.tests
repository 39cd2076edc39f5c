import ./dataset { Correction }
import ./intake { Policy, placed, plan, rows, two_oaks }

test "an arrival follows the records that it's linked to" {
  expect placed("c,oak,p,w\nd,oak,q,v\ne,oak,,w\nf,oak,q,") == "c=train d=test e=train f=test"
}

test "an arrival that's linked to both sides is trained on" {
  expect placed("c,oak,p,v\nd,oak,,v") == "c=train d=train"
}

test "a new group replaces the test records that the same batch withdraws" {
  expect placed("c,oak,p,\nd,oak,q,") == "c=train d=train"
  expect placed("c,oak,p,v\nd,oak,q,") == "c=train d=test"
}

test "arrivals that join training count toward their label's share" {
  joiners = List.filled_by(8, at => "j{at},oak,p,\n").join("")
  expect placed("c,oak,q,") == "c=train"
  expect placed("c,oak,q,\n{joiners}").starts_with("c=test j0=train")
}

test "an arrival that joins an earlier group gives its label that side" {
  expect placed("c,elm,p,\nd,elm,q,") == "c=train d=test"
  expect placed("c,elm,,v\nd,elm,q,\ne,elm,r,") == "c=test d=train e=train"
}

test "new groups are placed by the corrected labels" {
  policy = Policy { test_percent: 20, may_relabel: true }
  change = plan(two_oaks(), rows("b,elm,,\nc,oak,q,"), policy)
  expect change.corrections == [Correction { record: 1, label: "elm" }]
  expect change.arrivals == [Record { id: "c", label: "oak", side: :test }]
}
