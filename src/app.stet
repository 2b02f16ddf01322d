// The state of the interface, and what the user can do to it.
import ./meal { Meal }

pub data App { meal: Meal }
