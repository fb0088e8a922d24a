// What decides how a query treats each square, apart from its place. A batch's queries share it.
import ./cutoffs { Cutoff }
import ./space { Theta }

// In a trial, `tried_slot` is where its source is in the tree's order. The squares that have that
// source are opened, or it would be in a group or be left out. No other query needs this, since a
// square that contains the query is opened anyway.
pub data Settings { theta: Theta, cutoff: Cutoff? = none, tried_slot: Size? = none }
