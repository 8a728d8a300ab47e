// The two plans that Results shows as someone's own. The rest of the class is only counted.
import ../../src/plans { Plan }

// `own` is the reader's, and is none if the reader is the forester.
pub data NamedPlans { forester: Plan, own: Plan? }
