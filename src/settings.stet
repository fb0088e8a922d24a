// What a caller chooses for a query, apart from its place and its law. A batch's queries share it.
import ./cutoffs { Cutoff }
import ./space { Theta }

pub data Settings { theta: Theta, cutoff: Cutoff? = none }
